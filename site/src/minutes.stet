// What's kept in the browser between visits.
import json { Json }
import storage
import ./rules/career { Career }

// `best` is the fewest breaths that a whole career has taken.
data Minutes { career: Career = Career {}, best: Int? = none }
Minutes is Json

live saved = storage.slot("minutes", Minutes {})

pub live best = @saved.value.best
pub live saved_career = @saved.value.career

// A tab that was frozen may not have heard of a newer career, so a result replaces only the one
// that its poll opened on.
pub fn save_result(opening: Career, career: Career) {
  @saved.change(it => {
    if it.career == opening { it.career = copy career }
    if career.is_complete() {
      it.best = min(career.total_breaths(), it.best else career.total_breaths())
    }
  })
}

pub fn dissolve() { @saved.change(it => it.career = Career {}) }

// What's kept in the browser between visits.
import json { Json }
import storage
import ./rules/career { Career }

// `best` is the fewest breaths that a whole career has taken.
data Minutes { career: Career = Career {}, best: Int? = none }
Minutes is Json

live saved = storage.slot("minutes", Minutes {})

pub live best = @saved.value.best
pub live saved_career = @saved.value.career

// A tab that's frozen, or in the back/forward cache, doesn't hear what the others save.
task catch_up {
  loop {
    await Window.wait_for(["visibilitychange"])
    @saved.read_again()
  }
}

// A result replaces only the career that its poll opened on, and never another tab's newer one.
pub fn save_result(opening: Career, career: Career) {
  @saved.change(it => {
    if it.career == opening { it.career = copy career }
    if career.is_complete() {
      it.best = min(career.total_breaths(), it.best else career.total_breaths())
    }
  })
}

pub fn dissolve() { @saved.change(it => it.career = Career {}) }

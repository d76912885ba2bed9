// The old Python module, legacy/mine_noise.py. The glue in old_module.py answers this port.
import glue
import tasks
import ./site { Home, Place, Rating, Weather }
import ./sound { Level }

pub port OldModule {
  // Returns the level at each home of one machine that works at `place`.
  predict(sound_power: Rating, place: Place, homes: [Home], weather: Weather) readonly
    -> List<Level> fails glue.LibraryError

  // Returns whether to park each machine. `levels` has a row for each, in its usual mode.
  loudest_first(levels: [List<Level>], limits: [Level], must_run: [Bool]) readonly -> List<Bool>
    fails glue.LibraryError
}

// The module raised an exception, crashed, or gave an answer that doesn't fit the question.
pub data Failed { message: Text }

// Make every call of the module inside this. Otherwise a crash, or an answer that doesn't fit its
// type, would be a panic of the whole program.
pub inline fn ask<R: Copy + Owned>(call: concurrent fn() -> R fails glue.LibraryError) -> R {
  tasks.isolated(call) catch failure {
    fail Failed {
      message: match failure {
        glue.LibraryError(e) => e.message
        tasks.StopReport(_) => "it stopped, or gave an answer that can't be used"
      },
    }
  }
}

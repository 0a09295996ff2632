// The programs that the player cleans up after. Each brings in one new thing to look out for.
import ./program { Habits }

pub table App | hint: Str {
  todo_list   | "When an arrow is cut, every box further down its chain is garbage."
  file_tree   | "One cut can strand a whole branch, though its boxes still point at each other."
  playlist    | "Boxes in a ring all have an arrow coming in. That doesn't make them live."
  web_cache   | "Some boxes are shared. If one chain is cut, look for another before you sweep."
  thumbnails  | "A dashed arrow is weak. It keeps nothing alive."
  production  | "Everything at once, and it only gets faster."
}

// `beat` is the time between statements, in seconds, and `quota` the boxes to sweep to move on.
pub data Level { number: Int, app: App, habits: Habits, beat: F64, quota: Int }

pub fn numbered(number: Int) -> Level {
  require number >= 1
  claim result.number == number and (result.habits.sharing > 0.0) == (number >= 4)
  claim (result.habits.weak_arrows > 0.0) == (number >= 5)
  claim result.habits.has_cache_hits == (number >= 5)

  app = App.all[min(number, App.all.size) - 1]
  beat = 0.3 + 1.5 * (0.84).powi(number - 1)
  Level { number, app, habits: habits_of(app), beat, quota: min(6 + 2 * number, 16) }
}

table habits_of(app: App) -> Habits {
  :todo_list  => Habits { live_boxes: 9, does_branch: false }
  :file_tree  => Habits { live_boxes: 11, moving: 0.15 }
  :playlist   => Habits { live_boxes: 11, rings: 3.0 }
  :web_cache  => Habits { live_boxes: 12, rings: 0.4, sharing: 0.6, moving: 0.4 }
  :thumbnails => Habits {
    live_boxes: 12,
    rings: 0.2,
    sharing: 0.15,
    moving: 0.1,
    weak_arrows: 3.0,
    has_cache_hits: true,
  }
  :production => Habits {
    live_boxes: 13,
    rings: 1.0,
    sharing: 0.25,
    moving: 0.2,
    weak_arrows: 1.0,
    has_cache_hits: true,
  }
}

expect numbered(1).app == :todo_list and numbered(1).quota == 8 and numbered(1).beat == 1.8
expect numbered(5).app == :thumbnails and numbered(5).quota == 16
expect numbered(6).app == :production and numbered(50).app == :production
expect 0.3 <= numbered(50).beat < numbered(6).beat < numbered(5).beat

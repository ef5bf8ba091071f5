// Which screen is showing, and who's being followed through the album.
import ./family { Id }

pub table Screen | label: Str {
  dinner         | "Dinner"
  album          | "Album"
  family         | "Family"
}

pub var screen = Screen.dinner
pub var followed: Id? = none

pub fn show(chosen: Screen) { @screen = chosen }

pub fn follow(id: Id?) {
  (@followed, @screen) = (id, :album)
  Window.scroll_to("top")
}

pub fn reset() { (@followed, @screen) = (none, :dinner) }

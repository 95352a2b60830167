// A game is one group of friends, and the rounds that they play together.

pub type Title = Text
  where not it.is_blank() and it.char_count() <= 60, "Give the game a name of up to 60 characters."

pub data Game {
  title: Title,
  host_id: Text,
  players: List<Text>,  // Their account ids in the order that they joined, so the host is first.
}

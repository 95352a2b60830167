// Surprise subjects, for when the host has run out or it's their own turn to guess.
import ./wording { Subject, Wording }

// Each has a shape and colors that can be told from a few squares.
const subjects: List<Subject> = [
  "anchor", "apple", "balloon", "banana", "bee", "bicycle", "bridge", "bus", "butterfly", "cactus",
  "cake", "camel", "campfire", "candle", "carrot", "castle", "cat", "chair", "cherry", "clock",
  "clown", "crab", "crown", "dinosaur", "dragon", "duck", "elephant", "eye", "fire engine", "fish",
  "flamingo", "flower", "fox", "frog", "ghost", "giraffe", "guitar", "hamburger", "heart", "house",
  "ice cream", "igloo", "island", "jellyfish", "key", "kite", "ladder", "lemon", "light bulb",
  "lighthouse", "lion", "moon", "mountain", "mushroom", "octopus", "owl", "palm tree", "panda",
  "peacock", "pencil", "penguin", "pig", "pineapple", "pizza", "pumpkin", "rainbow", "robot",
  "rocket", "sailboat", "snail", "snake", "snowman", "spider", "strawberry", "submarine",
  "sunflower", "sunset", "sword", "taxi", "tent", "tractor", "traffic light", "train", "turtle",
  "umbrella", "volcano", "watermelon", "whale", "windmill", "zebra",
]

pub fn has(subject: Subject) -> Bool { subjects.has(subject) }

// `luck` is a random number. A game's limits keep `taken` shorter than the deck.
pub fn draw(luck: u32, taken: [Subject]) -> Subject {
  claim has(result)
  claim every other in taken { not wording.is_same_thing(other, result) }

  had = taken.map(it => Wording.of(it))
  left = subjects.filter(subject => {
    candidate = Wording.of(subject)
    not had.any(it => it.matches(candidate))
  })

  copy left[Int(luck) % left.size]
}

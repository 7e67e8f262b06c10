import ./grid { Square }
import ./steps { Animal, minute }

fn print_of(animal: Animal, heading: Heading, time: Time = 0) -> Step {
  square = Square { x: 5, y: 5 }
  Step { animal, time, from: square, to: square, heading, motive: :roaming, stretch: 100 }
}

fn picture(pile: [Step], now: Time) -> Text {
  var frame = Frame.new((26, 9))
  draw(edit frame, pile, now)
  frame.text()
}

test "every species and heading has a picture of its own" {
  var pictures = Set<Text>()
  for animal in [Animal.fox, Animal.first_hare, Animal.deer] {
    for heading in Heading.all { pictures.add(picture([print_of(animal, heading)], 0)) }
  }

  expect pictures.size == 24
}

// Returns how many separate marks a print of this species leaves.
fn marks_left_by(animal: Animal) -> Int {
  var dots = Set<(Int, Int)>(), marks = 0
  for y in -18..18 {
    for x in -26..26 {
      if layer_at([print_of(animal, :north)], x, y) is not none { dots.add((x, y)) }
    }
  }

  while dots.keys().first() is some(start) {
    marks += 1
    var pending: List<(Int, Int)> = [start]
    while pending.pop() is some((x, y)) {
      if not dots.has((x, y)) { continue }
      _ = dots.swap_remove((x, y))
      pending.extend([(x - 1, y), (x + 1, y), (x, y - 1), (x, y + 1)])
    }
  }

  marks
}

test "a fox leaves four toes, two claws and a heel, a hare four feet, and a deer a split hoof" {
  expect [Animal.fox, Animal.first_hare, Animal.deer].map(marks_left_by) == [7, 4, 2]
}

test "a fox's claws point the way that it was going" {
  heading = each(Heading.all)
  (right, ahead) = on_foot(heading, F64(heading.dx), F64(heading.dy))
  expect right.abs() < 0.001 and ahead > 0.999
}

test "the later print is whole, and the earlier one loses what lies under it" {
  pile = [print_of(:deer, :east), print_of(each(Animal.all), each(Heading.all), minute)]
  var overlaps = 0
  for y in -18..18 {
    for x in -26..26 {
      is_in = List.filled_by(2, layer => {
        (right, ahead) = on_foot(pile[layer].heading, F64(x) + 0.5 - offset(layer, 2), F64(y) + 0.5)
        pads(pile[layer].animal.species).any(pad => pad.covers(right, ahead, 0.0))
      })

      expect (layer_at(pile, x, y) == 1) == is_in[1]
      if is_in[0] and is_in[1] { overlaps += 1 }
    }
  }

  expect overlaps > 0
}

// Unicode numbers a braille character's dots down the left, down the right, and then along the
// bottom. These are their places, in that order, which is also the order of their bits.
const braille_dots = [(0, 0), (0, 1), (0, 2), (1, 0), (1, 1), (1, 2), (0, 3), (1, 3)]

// Checks each character of the picture, and returns how many have dots of more than one print.
fn check_picture(pile: [Step], now: Time) -> Int {
  var frame = Frame.new((26, 9)), mixed = 0
  draw(edit frame, pile, now)
  for row, runs in frame.runs() {
    cells = runs.flat_map(run => run.text.char_list().map(char => (char, run.style)))
    for column in 0..26 {
      var layers = Set<Int>(), bits = 0
      for bit, (across, down) in braille_dots {
        (x, y) = (2 * column + across - 26, 4 * row + down - 18)
        if layer_at(pile, x, y) is some(layer) and not is_under_flake(pile[layer], now, x, y) {
          layers.add(layer)
          bits += 1 << bit
        }
      }

      (char, style) = cells.get(column) else (' ', Style {})
      expect Int(char) == if bits == 0 { 32 } else { 0x2800 + bits }
      latest = layers.keys().map(layer => pile[layer]).max_by(step => step.time) else continue
      expect style.color == palette.of_species(latest.animal.species)
      expect style.bold == (latest == pile.last()) and style.dim != style.bold
      if layers.size > 1 { mixed += 1 }
    }
  }

  mixed
}

test "a character that two prints share has the color and the weight of the later" {
  var mixed = 0
  for heading in Heading.all {
    mixed += check_picture([print_of(:deer, :east), print_of(:fox, heading, minute)], 2 * minute)
  }

  expect mixed > 0
}

test "any pile is drawn dot for dot, with each character in its latest print's color" (
  prints: List<(Animal, Heading)>,
  minutes: u8,
) {
  var pile = List<Step>()
  for (animal, heading) in prints.first_items(3) {
    pile.push(print_of(animal, heading, pile.size * minute))
  }

  _ = check_picture(pile, (3 + Int(minutes)) * minute)
}

test "flakes cover more of a print as it ages, and none blows away" {
  step = print_of(:fox, :north)
  var counts = [0, 0]
  for x in -26..26 {
    under = [0, 100, 200].map(age => is_under_flake(step, age * minute, x, 3))
    expect not under[0] and under.is_sorted()
    for index in 0..2 {
      if under[index + 1] { counts[index] += 1 }
    }
  }

  expect 0 < counts[0] < counts[1]
}

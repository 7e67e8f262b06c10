// How each thing looks on a map. Which of them a square shows is up to the map that's being drawn.
import extra/tui { Color, Style }
import ./grid { Square }
import ./palette
import ./questions { Question }
import ./snow { Clarity, Snow }
import ./steps { Gait, Species, Step, Time }
import ./walk { Walk }
import ./wood { Ground }

pub data Tile { text: Text, style: Style }

pub const unseen = "░░"
pub const bare = "  "

pub const fog = Tile {
  text: unseen,
  style: Style { color: palette.mist, background: palette.dusk },
}

pub const tracker = Tile {
  text: "@ ",
  style: Style { color: palette.ink, background: palette.tracker, bold: true },
}

pub fn ground_tile(ground: Ground, surface: Clarity, background: Color) -> Tile {
  (text, color) = match ground {
    :snow => dent(surface)
    :ice => ("~ ", palette.ripple)
    :brambles => ("##", palette.brambles)
    :pine => ("▟▙", palette.pine)
    :birch => ("▐▌", palette.birch)
  }

  Tile {
    text,
    style: Style { color, background: if ground is :ice { palette.ice } else { background } },
  }
}

// From standing height, one animal's print looks like another's.
table dent(surface: Clarity) -> (Str, Color) {
  :crisp or :softened => ("• ", palette.deep_dent)
  :blurred            => ("• ", palette.shallow_dent)
  :dent               => ("· ", palette.shallow_dent)
  :filled             => (bare, palette.shallow_dent)
}

// A page of the notebook has only one species, so there a print's letter gives its stride.
pub type Lettering = by_species | by_stride

// A print is a letter and its heading. A capital says that it's the latest of several.
pub fn print_tile(step: Step, lettering: Lettering, has_others: Bool, background: Color) -> Tile {
  species = step.animal.species
  letter = match lettering {
    :by_species => species_letter(species)
    :by_stride => stride_letter(step.motive.gait)
  }

  Tile {
    text: "{if has_others { letter.upper_ascii() } else { letter }}{step.heading.arrow}",
    style: Style { color: palette.of_species(species), background, bold: true },
  }
}

table species_letter(species: Species) -> Str {
  :fox  => "f"
  :hare => "h"
  :deer => "d"
}

table stride_letter(gait: Gait) -> Str {
  :creep => "c"
  :walk  => "w"
  :run   => "r"
}

// In the replay only the fox's prints have headings, so that they stand out.
pub fn trail_tile(top: Step) -> Tile {
  background = palette.lit_snow
  if top.animal is :fox { return print_tile(top, :by_species, false, background) }
  Tile { text: "• ", style: Style { color: palette.of_species(top.animal.species), background } }
}

pub fn animal_tile(latest: Step) -> Tile {
  species = latest.animal.species
  badge(
    "{species_letter(species).upper_ascii()}{latest.heading.arrow}",
    palette.of_species(species),
  )
}

pub table mark_text(question: Question) -> Str {
  :startled => "s?"
  :sleeping => "z?"
}

pub table answer_text(question: Question) -> Str {
  :startled => "!!"
  :sleeping => "zZ"
}

pub fn mark_tile(morning: Walk, square: Square) -> Tile? {
  question = try Question.all.first_where(asked => morning.marks.get(asked) == square)
  badge(mark_text(question), palette.mark)
}

// It's in reverse video so that it stands out without color too.
pub fn badge(text: Str, color: Color) -> Tile {
  Tile { text, style: Style { color, background: palette.lit_snow, bold: true, reverse: true } }
}

// The rest are terms that the three maps' claims share.

pub spec fn is_marked(morning: Walk, square: Square) -> Bool {
  morning.marks.get(:startled) == square or morning.marks.get(:sleeping) == square
}

pub spec fn shows_mark(tile: Tile, morning: Walk, square: Square) -> Bool {
  any question: Question {
    morning.marks.get(question) == square and tile.text == mark_text(question)
  }
}

pub spec fn is_latest(step: Step, others: [Step]) -> Bool {
  every other in others { other.time <= step.time }
}

pub spec fn shows_print(tile: Tile, step: Step, lettering: Lettering, has_others: Bool) -> Bool {
  tile == print_tile(step, lettering, has_others, tile.style.background)
}

pub spec fn shows_ground(tile: Tile, snow: Snow, square: Square, now: Time) -> Bool {
  tile == ground_tile(snow.wood.ground(square), snow.surface(square, now), tile.style.background)
}

// The loaf that the baker asks for each night.
import ./day { Day }
import ./loaf { Loaf }

pub table Part | goal: Literal {
  large        | "At least 400 g"
  quarter_rye  | "A quarter rye"
  small        | "160 to 200 g"
  risen        | "Risen 75% or more"
  seeded       | "Seeded, 1 in 16"
  dense        | "Risen under 20%"
  hefty        | "At least 720 g"
  from_basket  | "In the basket"
}

pub table parts(day: Day) -> List<Part> {
  :monday    => [:from_basket]
  :tuesday   => [:large, :quarter_rye, :from_basket]
  :wednesday => [:small, :risen, :from_basket]
  :thursday  => [:seeded, :dense, :from_basket]
  :friday    => [:hefty, :from_basket]
}

pub table words(day: Day) -> Str {
  :monday    => "any loaf"
  :tuesday   => "at least 400 g, and at least a quarter rye"
  :wednesday => "from 160 to 200 g, risen to 75% or more"
  :thursday  => "a seeded loaf, risen less than 20%"
  :friday    => "at least 720 g"
}

pub fn Part.is_met_by(self, loaf: Loaf) -> Bool {
  match self {
    :large => loaf.grams() >= 400
    :quarter_rye => loaf.rye > 0 and loaf.rye * 4 >= loaf.blobs
    :small => 160 <= loaf.grams() <= 200
    :risen => loaf.rise_percent >= 75
    :seeded => loaf.is_seeded()
    :dense => loaf.rise_percent < 20
    :hefty => loaf.grams() >= 720
    :from_basket => loaf.is_from_basket
  }
}

// The figure that a part is judged by, if it has one.
pub fn Part.reading(self, loaf: Loaf) -> Text? {
  match self {
    :large | :small | :hefty => "{loaf.grams()} g"
    :quarter_rye => "{loaf.rye} of {loaf.blobs}"
    :seeded => "{loaf.seeds} of {loaf.blobs}"
    :risen | :dense => "{loaf.rise_percent}%"
    :from_basket => none
  }
}

pub fn missed(day: Day, loaf: Loaf) -> List<Part> {
  claim every part: Part {
    result.has(part) == (parts(day).has(part) and not part.is_met_by(loaf))
  }

  parts(day).filter(part => not part.is_met_by(loaf))
}

pub fn is_filled(day: Day, loaf: Loaf) -> Bool {
  claim result == (loaf.is_from_basket and is_as_ordered(day, loaf))

  missed(day, loaf).is_empty()
}

// Each order again, in blobs.
spec fn is_as_ordered(day: Day, loaf: Loaf) -> Bool {
  match day {
    :monday => true
    :tuesday => loaf.blobs >= 50 and 4 * loaf.rye >= loaf.blobs
    :wednesday => 20 <= loaf.blobs <= 25 and loaf.rise_percent >= 75
    :thursday => loaf.seeds > 0 and 16 * loaf.seeds >= loaf.blobs and loaf.rise_percent < 20
    :friday => loaf.blobs >= 90
  }
}

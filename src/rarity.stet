// What it means for a shape to be rare.
//
// Rarity counts files and not elements. A discount on one item in a hundred is no mistake if most
// files have one, and listing those files would help nobody.
import ./code_files { files_with_code }
import ./elements { Document, Place }
import ./facts { Shape }
import ./rare_codes { is_rare_code }
import ./sightings { files_at, files_lacking, files_showing }

// Half the files or more can't be the exception.
pub type Percent = Int where 0 <= it < 50

pub fn is_rare(count: Int, out_of: Int, limit: Percent) -> Bool {
  claim if result { 0 < count < out_of - count }

  count > 0 and count * 100 <= out_of * limit
}

// `out_of` is how many files could have had it.
pub data Rarity { place: Place, shape: Shape, files: List<Size>, out_of: Int }

pub spec fn Rarity.is_true_of(self, samples: [Document], limit: Int) -> Bool {
  @files == files_having(samples, @place, @shape)
    and @out_of == chances(samples, @place, @shape)
    and is_rare_in(samples, @place, @shape, limit)
    and if @shape is :has_value(name, code) { is_rare_code(samples, @place, name, code, limit) }
}

pub spec fn is_rare_in(samples: [Document], place: Place, shape: Shape, limit: Int) -> Bool {
  0 < files_having(samples, place, shape).size * 100 <= chances(samples, place, shape) * limit
}

spec fn files_having(samples: [Document], place: Place, shape: Shape) -> [Int] {
  match shape {
    :missing(name) => files_lacking(samples, place, name)
    :shows(fact) => files_showing(samples, place, fact)
    :has_value(name, code) => files_with_code(samples, place, name, code)
  }
}

// How many files could have had a shape.
pub spec fn chances(samples: [Document], place: Place, shape: Shape) -> Int {
  match shape {
    :missing(_) | :shows(:has(_)) => files_at(samples, place).size
    :shows(:repeats(name)) | :shows(:holds(name, _)) | :has_value(name, _) =>
      files_showing(samples, place, :has(name)).size
    :shows(:precedes(first, second)) => files_showing(samples, place, :has(first))
      .count(file => files_showing(samples, place, :has(second)).has(file))
  }
}

pub spec fn lists(found: [Rarity], place: Place, shape: Shape) -> Bool {
  any rarity in found { rarity.place == place and rarity.shape == shape }
}

// Finds where the choice between a word's readings would change the testimony.
import json { Json }
import sql { Row }
import ./readings { Reading }

pub data Distinction is Json, Row { name: Text, description: Text, is_important: Bool }

// The readings that agree on a distinction, by their positions in the answer. `values` is empty if
// they say nothing about it.
pub data Side is Json { values: List<Text>, readings: List<Size> }

pub data Difference is Json { distinction: Text, description: Text, sides: List<Side> }

// Returns a difference for each important distinction that the readings don't all agree on.
pub fn find(readings: [Reading], distinctions: [Distinction]) -> List<Difference> {
  var differences = List<Difference>()
  for distinction in distinctions {
    if not distinction.is_important { continue }
    sides = sides_of(readings.map(reading => values_of(reading, distinction.name)))
    if sides.size > 1 {
      differences.push(Difference {
        distinction: distinction.name,
        description: distinction.description,
        sides,
      })
    }
  }

  differences
}

// Order and repeats count, since making someone make another do it isn't making them do it.
fn values_of(reading: Reading, distinction: Str) -> List<Text> {
  reading.pieces.flat_map(piece => {
    piece.meanings
      .filter(meaning => meaning.distinction == distinction)
      .map(meaning => meaning.value)
  })
}

// `said` has each reading's values.
fn sides_of(said: [List<Text>]) -> List<Side> {
  var sides = List<Side>()
  for position, values in said {
    if sides.find_where(side => side.values == values) is some(at) {
      sides[at].readings.push(position)
    } else {
      sides.push(Side { values, readings: [position] })
    }
  }

  sides
}

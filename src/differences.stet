// Finds where the choice between a word's readings would change the testimony, and what they all
// agree on.
import json { Json }
import sql { Row }
import ./readings { Reading }

pub data Distinction is Json, Row { name: Text, description: Text, is_important: Bool }

// The readings that agree on a distinction, by their positions in the answer. `values` is empty if
// they say nothing about it.
pub data Side is Json { values: List<Text>, readings: List<Size> }

pub data Difference is Json { distinction: Text, description: Text, sides: List<Side> }

// What every reading says on a distinction.
pub data Agreement is Json { distinction: Text, description: Text, values: List<Text> }

// ## What a right highlight is

// What the reading's pieces say on a distinction, in their order.
pub spec fn says(reading: Reading, distinction: Text) -> [Text] {
  reading.pieces.flat_map(
    piece => piece.meanings
      .filter(meaning => meaning.distinction == distinction)
      .map(meaning => meaning.value)
  )
}

// Whenever two readings disagree on something important, that's among the differences.
pub spec fn misses_none(
  found: [Difference],
  readings: [Reading],
  distinctions: [Distinction],
) -> Bool {
  every distinction in distinctions {
    if distinction.is_important and disagree(readings, distinction.name) {
      any difference in found { difference.distinction == distinction.name }
    }
  }
}

pub spec fn disagree(readings: [Reading], distinction: Text) -> Bool {
  any one in readings {
    any other in readings { says(one, distinction) != says(other, distinction) }
  }
}

// The difference is marked important and has its own description, the readings do disagree, and
// each is on the right side.
pub spec fn is_real(
  difference: Difference,
  readings: [Reading],
  distinctions: [Distinction],
) -> Bool {
  (any marked in distinctions {
    marked.is_important
      and marked.name == difference.distinction
      and marked.description == difference.description
  })
    and disagree(readings, difference.distinction)
    and is_grouped(difference.sides, readings.map(reading => says(reading, difference.distinction)))
}

// Each position is on a side that has its values, just once, and no two sides are alike.
spec fn is_grouped(sides: [Side], said: [[Text]]) -> Bool {
  (every position in 0..said.size {
    any side in sides { side.readings.has(position) }
  })
    and (every side in sides {
      side.readings.size > 0
        and side.readings.all_distinct(position => position)
        and every position in side.readings {
          position < said.size and said[position] == side.values
        }
    })
    and every i in 0..sides.size {
      every j in 0..i { sides[i].values != sides[j].values }
    }
}

// No distinction is highlighted twice, unless it was given twice.
pub spec fn repeats_none(found: [Difference], distinctions: [Distinction]) -> Bool {
  if distinctions.all_distinct(distinction => distinction.name) {
    found.all_distinct(difference => difference.distinction)
  }
}

// ## What a right list of agreements is

// It has, in name order, just the important distinctions on which the readings all say the same
// thing, and not nothing.
pub spec fn is_what_is_agreed(
  found: [Agreement],
  readings: [Reading],
  distinctions: [Distinction],
) -> Bool {
  (every distinction in distinctions {
    if distinction.is_important and not disagree(readings, distinction.name) {
      every reading in readings {
        says(reading, distinction.name).size == 0
          or any agreement in found { agreement.distinction == distinction.name }
      }
    }
  })
    and (every agreement in found { is_shared(agreement, readings, distinctions) })
    and (every i in 1..found.size { found[i - 1].distinction <= found[i].distinction })
    and if distinctions.all_distinct(distinction => distinction.name) {
      found.all_distinct(agreement => agreement.distinction)
    }
}

spec fn is_shared(agreement: Agreement, readings: [Reading], distinctions: [Distinction]) -> Bool {
  (any marked in distinctions {
    marked.is_important
      and marked.name == agreement.distinction
      and marked.description == agreement.description
  })
    and readings.size > 0
    and agreement.values.size > 0
    and every reading in readings { says(reading, agreement.distinction) == agreement.values }
}

// ## Finding them

// Returns a difference for each important distinction that the readings don't all agree on.
pub fn find(readings: [Reading], distinctions: [Distinction]) -> List<Difference> {
  claim misses_none(result, readings, distinctions), repeats_none(result, distinctions)
  claim every difference in result { is_real(difference, readings, distinctions) }

  var differences = List<Difference>()
  for distinction in distinctions {
    if not distinction.is_important { continue }
    sides = sides_on(readings, distinction.name)
    if sides.size > 1 {
      differences.push(Difference {
        distinction: distinction.name,
        description: distinction.description,
        sides,
      })
    }
  }

  differences
}

// Returns each important distinction to which all of the readings give the same values.
pub fn agreed(readings: [Reading], distinctions: [Distinction]) -> List<Agreement> {
  claim is_what_is_agreed(result, readings, distinctions)

  by_name = distinctions.sorted_by(distinction => distinction.name[..])
  by_name.filter_map(distinction => agreement_on(readings, distinction))
}

fn agreement_on(readings: [Reading], distinction: Distinction) -> Agreement? {
  if not distinction.is_important { return none }
  values = values_of(try readings.first(), distinction.name)
  if values.is_empty() or readings.any(reading => values_of(reading, distinction.name) != values) {
    return none
  }

  Agreement { distinction: distinction.name, description: distinction.description, values }
}

fn sides_on(readings: [Reading], distinction: Text) -> List<Side> {
  claim is_grouped(result, readings.map(reading => says(reading, distinction)))
  claim (result.size > 1) == disagree(readings, distinction)

  said = readings.map(reading => values_of(reading, distinction))
  sides = sides_of(said)
  prove if sides.size > 1 { disagree(readings, distinction) } by {
    prove says(readings[sides[0].readings[0]], distinction)
      != says(readings[sides[1].readings[0]], distinction)
  }

  sides
}

// Order and repeats count, since making someone make another do it isn't making them do it.
pub fn values_of(reading: Reading, distinction: Text) -> List<Text> {
  claim result == says(reading, distinction)

  reading.pieces.flat_map(piece => {
    piece.meanings
      .filter(meaning => meaning.distinction == distinction)
      .map(meaning => meaning.value)
  })
}

// `said` has each reading's values.
fn sides_of(said: [List<Text>]) -> List<Side> {
  claim is_grouped(result, said)

  var sides = List<Side>()
  for position, values in said {
    if sides.find_where(side => side.values == values) is some(at) {
      sides[at].readings.push(position)
    } else {
      sides.push(Side { values, readings: [position] })
    }
  }

  sides
}

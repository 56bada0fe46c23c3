// What several routes read and reply with.
import json { Json }
import sql { Row }
import server/owned

pub type Name = Text where 1 <= it.char_count() <= 100 and not it.is_blank()

pub data NewName is Json { name: Name }
pub data Named is Json, Row { id: Int, name: Text }
pub data Added is Json, Row { id: Int }

// Reads a list's `after` and `limit` from the query string.
pub type Paging = owned.Wanted<500>

pub type Quantity = Int where 1 <= it <= 1_000_000
pub data Line is Json, Row { part_id: Int, quantity: Quantity }

pub type Lines = List<Line>
  where it.size <= 500 and are_distinct(it.map(line => line.part_id)),
    "must have up to 500 parts, each listed once"

pub type SomeLines = Lines where not it.is_empty(), "must have a part"

pub fn are_distinct(ids: [Int]) -> Bool { Set.of(ids).size == ids.size }

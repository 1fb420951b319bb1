// A person's name, as it's listed among others.
import json { Json }

// `shown` is what people read. It has a number if two candidates in an election are namesakes, as
// in "Sam Lee (2)". `plain` never has one, and is for sorting and for a circle's initials.
pub data Name { shown: Text, plain: Text }

// A reply has these beside its other fields, by way of a `Flat`. Pages that are already open expect
// them there, and under these names.
pub Name is Json {
  shown as "name"
  plain as "plain_name"
}

pub fn Name.unnumbered(plain: Str) -> Name { Name { shown: plain, plain } }

// The families who come to story hour.
import json { Json }
import unicode

pub type ChildId = distinct Int

pub data Child { key id: ChildId, name: Text }
pub data Family { key id: Int, name: Text, children: List<Child> }

pub ChildId is Json
pub Child is Json
pub Family is Json

pub fn Family.child_ids(self) -> List<ChildId> { @children.map(child => child.id) }

// A child goes by their own name, and by their family's too if another child shares it.
pub fn display_names(families: [Family]) -> Map<ChildId, Text> {
  var namesakes = Map<Text, Int>()
  for child in families.flat_map(family => family.children) {
    namesakes.get_or_insert(unicode.name_key(child.name), 0) += 1
  }

  var names = Map<ChildId, Text>()
  for family in families {
    for child in family.children {
      is_unique = namesakes.get(unicode.name_key(child.name)) == 1
      names[child.id] = if is_unique { child.name } else { "{child.name} {family.name}" }
    }
  }

  names
}

pub spec fn Family.without(self, id: ChildId) -> Family {
  Family { ..self, children: @children.filter(child => child.id != id) }
}

pub spec fn have_distinct_ids(children: [Child]) -> Bool {
  every i in 0..children.size {
    every j in 0..i { children[i].id != children[j].id }
  }
}

pub spec fn are_distinct(families: [Family]) -> Bool {
  every i in 0..families.size {
    have_distinct_ids(families[i].children)
      and every j in 0..i { share_no_id(families[i], families[j]) }
  }
}

spec fn share_no_id(a: Family, b: Family) -> Bool {
  a.id != b.id and every child in a.children {
    every other in b.children { child.id != other.id }
  }
}

pub proof fn children_are_distinct(families: [Family]) {
  require are_distinct(families)
  claim have_distinct_ids(families.flat_map(family => family.children))

  if families.size > 0 { children_are_distinct(families[..families.size - 1]) }
}

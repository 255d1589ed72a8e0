// Families that join, and children who leave.
part of library

pub fn Library.children(self) -> List<Child> { @families.flat_map(family => family.children) }

// A form or an Undo may still name a child who has since been removed.
pub fn Library.still_here(self, ids: [ChildId]) -> List<ChildId> {
  claim every id: ChildId {
    result.has(id)
      == (ids.has(id) and any family in @families {
        any child in family.children { child.id == id }
      })
  }

  ids.filter(id => @families.any(family => family.children.any(child => child.id == id)))
}

pub fn Library.add_family(edit self, name: Str, child_names: [Text]) -> Family {
  claim result.name == name and result.children.map(child => child.name) == child_names
  claim @families == old @families + [result]
  claim self == Library { ..old self, families: @families, last_id: @last_id }
  claim result.id > old @last_id and every child in result.children { Int(child.id) > old @last_id }

  // A child who has just joined has heard nothing.
  claim every child in result.children {
    every session in @sessions { not session.children.has(child.id) }
  }

  var family = Family { id: @new_id(), name, children: [] }
  for child_name in child_names {
    invariant every child in family.children { old @last_id < Int(child.id) <= @last_id }

    family.children.push(Child { id: ChildId(@new_id()), name: child_name })
  }

  @families.push(family)
  family
}

// A family goes when its last child does.
pub fn Library.remove_child(edit self, id: ChildId) {
  // The child leaves their family, the register of every session and the plan.
  claim @families == (old @families).map(it => it.without(id)).filter(it => it.children.size > 0)
  claim @sessions == (old @sessions).map(it => it.without(id))
  claim not @plan.expected.has(id)

  // Nobody else loses their place, their tick or a session that they came to.
  claim every family in old @families {
    every child in family.children { @children().has(child) == (child.id != id) }
  }

  claim every other: ChildId {
    if other != id { @plan.expected.has(other) == (old @plan).expected.has(other) }
  }

  claim every i in 0..@sessions.size {
    every other in (old @sessions)[i].children { @sessions[i].children.has(other) == (other != id) }
  }

  claim self == Library {
    ..old self,
    families: @families,
    sessions: @sessions,
    plan: Plan { ..old @plan, expected: @plan.expected },
  }

  for edit family in @families { family.children.retain(child => child.id != id) }
  for edit session in @sessions { session.children.retain(child => child != id) }
  prove @families == (old @families).map(it => it.without(id))
  prove every family in @families {
    every child in family.children { child.id != id }
  }

  @families.retain(family => not family.children.is_empty())
  prove every family in old @families {
    every child in family.children {
      if child.id != id {
        @families.has(family.without(id)) and family.without(id).children.has(child)
      }
    }
  }

  @plan.set_expected([id], false)
}

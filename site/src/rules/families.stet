// The families who come to story hour.
import json { Json }

pub type ChildId = distinct Int

pub data Child { key id: ChildId, name: Text }
pub data Family { key id: Int, name: Text, children: List<Child> }

pub ChildId is Json
pub Child is Json
pub Family is Json

pub fn Family.child_ids(self) -> List<ChildId> { @children.map(child => child.id) }

pub spec fn Family.without(self, id: ChildId) -> Family {
  Family { ..self, children: @children.filter(child => child.id != id) }
}

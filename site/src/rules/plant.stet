// The drawing of a plant room: its parts, and the pipes that join them.
import json { Json }
import ./part { Cell, Facing, Kind, Part }

pub type PartId = Int
pub type Side = inlet | outlet
pub data Port { part: PartId, side: Side }

pub fn inlet(part: PartId) -> Port { Port { part, side: :inlet } }
pub fn outlet(part: PartId) -> Port { Port { part, side: :outlet } }

// A way from one port to the next, along a pipe or through a part.
pub data Link { from: Port, to: Port }

pub fn forward(part: PartId) -> Link { Link { from: inlet(part), to: outlet(part) } }
pub fn backward(part: PartId) -> Link { Link { from: outlet(part), to: inlet(part) } }

pub fn Link.reversed(self) -> Link { Link { from: @to, to: @from } }
pub fn Link.crosses(self, part: PartId) -> Bool { @from.part == part and @to.part == part }

pub table Refusal | message: Str {
  no_room         | "There isn't room for it there."
  no_such_part    | "That part is no longer on the drawing."
  same_part       | "A pipe has to join two different parts."
  joined          | "Those two are joined already."
  blank_tag       | "Every part needs a tag."
  tag_taken       | "Another part has that tag."
  out_of_ids      | "This drawing can't take any more parts."
}

// Past this, a number in a JSON file doesn't survive most programs that read it.
const id_limit = (1 << 53) - 1

pub type Plant {
  pub readonly parts: Map<PartId, Part> = Map(),
  pub readonly pipes: List<Link> = [],
  next_id: PartId = 0,
}
  claim every id, _ in @parts { id < @next_id }
  // An id is never used again, and its part never changes its kind. A room's steps name only ids
  // that have been issued (room.stet), so a recorded step can't come to mean some other part.
  claim every method {
    every id: PartId {
      if (old self).has_issued(id) {
        @has_issued(id) and (not @parts.has(id) or (old self).is_a(id, @parts[id].kind))
      }
    }
  }
  claim every method {
    if (old self).is_within_id_limit() { @is_within_id_limit() }
  }
  // No pipe has a loose end.
  claim every pipe in @pipes {
    has_port(@parts, pipe.from) and has_port(@parts, pipe.to) and pipe.from.part != pipe.to.part
  }

pub Plant is Json

fn has_port(parts: Map<PartId, Part>, port: Port) -> Bool {
  parts.get(port.part) is some(part) and (port.side == :inlet or part.kind.has_outlet())
}

pub fn Plant.new() -> Plant { Plant {} }

// The part may have been removed since.
pub fn Plant.has_issued(self, id: PartId) -> Bool { 0 <= id < @next_id }

pub fn Plant.is_within_id_limit(self) -> Bool { 0 <= @next_id <= id_limit }

pub fn Plant.is_a(self, id: PartId, kind: Kind) -> Bool {
  @parts.get(id) is some(part) and part.kind == kind
}

pub fn Plant.is_operated(self, id: PartId) -> Bool {
  @parts.get(id) is some(part) and part.kind.is_operated()
}

pub fn Plant.is_normally_on(self, id: PartId) -> Bool {
  @parts.get(id) is some(part) and part.kind.is_operated() and part.is_normally_on
}

pub fn Plant.is_seized(self, id: PartId) -> Bool {
  @parts.get(id) is some(part) and part.kind == :valve and part.is_seized
}

// Whether it's a seized valve, and this is its other position.
pub fn Plant.would_force(self, id: PartId, is_on: Bool) -> Bool {
  @is_seized(id) and is_on != @is_normally_on(id)
}

pub fn Plant.find(self, tag: Str) -> PartId? {
  for id, part in @parts {
    if part.tag.equals_no_case_ascii(tag) { return id }
  }

  none
}

// The first tag for this kind of part that's free, such as V3.
pub fn Plant.free_tag(self, kind: Kind) -> Text {
  var number = 1
  while @find("{kind.prefix}{number}") is not none { number += 1 }
  "{kind.prefix}{number}"
}

// `moving` is the part's own id, if it's on the drawing already.
pub fn Plant.has_room_for(self, part: Part, moving: PartId? = none) -> Bool {
  part.is_on_sheet() and @parts.all((id, other) => id == moving or part.is_clear_of(other))
}

pub fn Plant.add(edit self, take part: Part) -> PartId {
  claim if succeeds { not (old @parts).has(result) }
  claim if succeeds {
    not (old self).has_issued(result) and @parts.get(result) == old part
  }

  if not @has_room_for(part) { fail Refusal.no_room }
  if @find(part.tag) is not none { fail Refusal.tag_taken }
  if @next_id >= id_limit { fail Refusal.out_of_ids }
  id = @next_id
  @next_id += 1
  @parts[id] = part
  id
}

// Removes the part's pipes too.
pub fn Plant.remove(edit self, id: PartId) {
  @pipes.retain(pipe => pipe.from.part != id and pipe.to.part != id)
  @parts.retain((other, _) => other != id)
}

pub fn Plant.move(edit self, id: PartId, at: Cell, facing: Facing) {
  part = @parts.get(id) else fail Refusal.no_such_part
  moved = Part { ..part, at, facing }
  if not @has_room_for(moved, moving: id) { fail Refusal.no_room }
  @parts[id] = moved
}

// Fits a part the other way round, between the same pipes.
pub fn Plant.flip(edit self, id: PartId) {
  part = @parts.get(id) else fail Refusal.no_such_part
  if not part.kind.has_outlet() { return }
  @parts[id] = Part { ..part, facing: part.facing.turned().turned() }
  @pipes = @pipes.map(pipe => Link { from: pipe.from.flipped(id), to: pipe.to.flipped(id) })
}

fn Port.flipped(self, id: PartId) -> Port {
  if self == inlet(id) { outlet(id) } else if self == outlet(id) { inlet(id) } else { self }
}

pub fn Plant.set_tag(edit self, id: PartId, tag: Str) {
  if tag.is_blank() { fail Refusal.blank_tag }
  if @find(tag.trim()) is some(other) and other != id { fail Refusal.tag_taken }
  edit part = @parts.get(id) else fail Refusal.no_such_part
  part.tag = tag.trim()
}

pub fn Plant.set_name(edit self, id: PartId, name: Str) {
  edit part = @parts.get(id) else fail Refusal.no_such_part
  part.name = name.trim()
}

pub fn Plant.set_normally_on(edit self, id: PartId, is_on: Bool) {
  edit part = @parts.get(id) else fail Refusal.no_such_part
  part.is_normally_on = is_on
}

// Only a valve can seize.
pub fn Plant.set_seized(edit self, id: PartId, is_seized: Bool) {
  edit part = @parts.get(id) else fail Refusal.no_such_part
  if part.kind == :valve { part.is_seized = is_seized }
}

pub fn Plant.join(edit self, from: Port, to: Port) {
  pipe = Link { from, to }
  if not has_port(@parts, from) or not has_port(@parts, to) { fail Refusal.no_such_part }
  if from.part == to.part { fail Refusal.same_part }
  if @pipes.has(pipe) or @pipes.has(pipe.reversed()) { fail Refusal.joined }
  @pipes.push(pipe)
}

pub fn Plant.remove_pipe(edit self, pipe: Link) { @pipes.retain(other => other != pipe) }

pub fn Plant.is_piped(self, port: Port) -> Bool {
  @pipes.any(pipe => pipe.from == port or pipe.to == port)
}

pub fn Plant.ports(self, id: PartId) -> List<Port> {
  [inlet(id), outlet(id)].filter(port => has_port(@parts, port))
}

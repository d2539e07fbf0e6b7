// Dirty water to the pool: what a filter's wash must never send there.
import ./lineup { Lineup, ports_of }
import ./marks { Permit }
import ./plant { Link, PartId, Plant, backward, forward }
import ./search { can_join, is_chain, joins, path_between, stays_on }

// `filter` is being washed. `way` begins by going through it, or through a pump that feeds it, and
// ends at a pool.
pub data Dirt { filter: PartId, way: List<Link> }

// Water that's moving along this link is washing a filter.
spec fn washes(plant: Plant, permit: Permit, link: Link) -> Bool {
  id = link.from.part
  plant.is_a(id, :filter)
    and (link == backward(id) or (link == forward(id) and permit == :rinse(id)))
}

// Water moves all along it to the first pool that it reaches, with no filter after its first link.
spec fn runs_to_a_pool(plant: Plant, moving: [Link], way: [Link]) -> Bool {
  way.size > 0
    and is_chain(way)
    and stays_on(way, moving)
    and plant.is_a(way[way.size - 1].to.part, :pool)
    and every link in way[1..] {
      id = link.from.part
      not plant.is_a(id, :pool) and not (plant.is_a(id, :filter) and link.crosses(id))
    }
}

// The link goes through a running pump, whose water gets to the wash without passing a pool.
spec fn feeds(plant: Plant, lineup: Lineup, moving: [Link], link: Link, wash: Link) -> Bool {
  id = link.from.part
  plant.is_a(id, :pump)
    and lineup.has(id)
    and link == forward(id)
    and can_join(moving, [link.to], [wash.from], ports_of(plant, :pool))
}

pub spec fn is_dirty(
  plant: Plant,
  lineup: Lineup,
  permit: Permit,
  moving: [Link],
  filter: PartId,
  way: [Link],
) -> Bool {
  runs_to_a_pool(plant, moving, way) and any wash in moving {
    wash.from.part == filter
      and washes(plant, permit, wash)
      and (way[0] == wash or feeds(plant, lineup, moving, way[0], wash))
  }
}

pub spec fn is_clean(plant: Plant, lineup: Lineup, permit: Permit, moving: [Link]) -> Bool {
  every filter: PartId {
    every way: List<Link> { not is_dirty(plant, lineup, permit, moving, filter, way) }
  }
}

// If there are several ways, one that carries the wash's own dirt is the one to show.
pub fn find_dirt(plant: Plant, lineup: Lineup, permit: Permit, moving: [Link]) -> Dirt? {
  claim if result is some(dirt) {
    is_dirty(plant, lineup, permit, moving, dirt.filter, dirt.way)
  }

  claim if result is none { is_clean(plant, lineup, permit, moving) }

  washing = moving.filter(
    link => crosses_a_filter(plant, link)
      and link.from != link.to
      and (link.from.side == :outlet or permit == :rinse(link.from.part))
  )

  prove every link in moving { washing.has(link) == washes(plant, permit, link) }

  pumping = moving.filter(
    link => plant.is_a(link.from.part, :pump)
      and lineup.has(link.from.part)
      and link == forward(link.from.part)
  )

  starts = washing + pumping
  for done, first in starts {
    invariant every filter: PartId {
      every way: List<Link> {
        if is_dirty(plant, lineup, permit, moving, filter, way) { not starts[..done].has(way[0]) }
      }
    }

    wash = wash_reached(plant, moving, washing, first) else continue
    way = way_to_a_pool(plant, moving, first) else continue
    return Dirt { filter: wash.from.part, way }
  }

  none
}

// The link itself if it's a wash, or else one that its water gets to.
fn wash_reached(plant: Plant, moving: [Link], washing: [Link], link: Link) -> Link? {
  if washing.has(link) { return link }
  pools = ports_of(plant, :pool)
  washing.first_where(wash => path_between(moving, [link.to], [wash.from], pools) is not none)
}

fn crosses_a_filter(plant: Plant, link: Link) -> Bool {
  link.crosses(link.from.part) and plant.is_a(link.from.part, :filter)
}

fn way_to_a_pool(plant: Plant, moving: [Link], first: Link) -> List<Link>? {
  proved require moving.has(first)
  claim if result is some(way) { runs_to_a_pool(plant, moving, way) and way[0] == first }
  claim if result is none {
    every way: List<Link> { not (runs_to_a_pool(plant, moving, way) and way[0] == first) }
  }

  onward = moving.filter(
    link => not plant.is_a(link.from.part, :pool) and not crosses_a_filter(plant, link)
  )
  pools = ports_of(plant, :pool)
  prove every way: List<Link> {
    if runs_to_a_pool(plant, moving, way) and way[0] == first {
      joins(onward, [first.to], pools, [], way[1..])
    }
  }

  rest = try path_between(onward, [first.to], pools, [])
  [first] + rest
}

// Finds an object in whichever memory it's in, and counts the writes to it.

part of fragile

// No two roots get the same serial, so one that's been released can't be taken for its successor.
type Held { link: u32, serial: Int }

// Where an object's body is now.
type Spot { place: Place, body: Size }

inline fn Heap.locate(self, object: Ref) -> Spot {
  claim @is_current(object)
  claim if @id_of(object) is some(id) { is_spot_of(result, @model.site(id)) }

  if not @is_current(object) {
    panic("the Ref is from before an allocation or a collection")
  }

  match Link.unpack(object.link) {
    :ordinary(at) => Spot { place: :ordinary, body: ordinary_body(at) }
    :fragile(at) => @locate_from_home(at)
    :null | :bridge(_) => panic("a Ref leads straight to an object")
  }
}

inline fn Heap.locate_from_home(self, home: Address) -> Spot {
  claim every id in 0..@model.sites.size {
    if @is_intact() and @model.site(id).home == home { is_spot_of(result, @model.site(id)) }
  }

  body = fragile_body(home)
  number = guest_number(@store.bytes, body) else return Spot { place: :fragile, body }
  Spot { place: :ordinary, body: ordinary_body(@guests.at(number).at) }
}

inline fn Heap.memory(self, spot: Spot) -> [u8] {
  match spot.place {
    :ordinary => @ordinary
    :fragile => @store.bytes
  }
}

inline fn Heap.shape(self, spot: Spot) -> Shape { Shape.load(@memory(spot), spot.body) }

// Returns where one of an object's links leads, across its bridge if it has one.
inline fn Heap.target(self, spot: Spot, index: Size) -> Link {
  claim every id in 0..@model.sites.size {
    if @is_intact() and is_spot_of(spot, @model.site(id)) and index < @model.object(id).links.size {
      result.pack() == @model.link(@model.object(id).links[index])
    }
  }

  link = load_link(@memory(spot), link_slot(spot.body, index))
  if link is :bridge(number) { Link.unpack(@bridges.at(number).target) } else { link }
}

inline fn Heap.ref_to(self, link: Link) -> Ref { Ref { link: link.pack(), era: @era } }

inline fn Heap.count_write(edit self, spot: Spot) {
  claim identical(self, Heap { ..old self, ordinary: @ordinary, fragile_writes: @fragile_writes })
  claim every id in 0..@model.sites.size {
    if (old self).is_sound() and is_spot_of(spot, @model.site(id)) { @is_sound() }
  }

  if @settings.policy is :by_age { return }

  match spot.place {
    :ordinary => if spot.body < @survivors_end * cell_size {
      prefix = spot.body - prefix_size
      Writes.load(@ordinary, prefix).plus_one().store(edit @ordinary, prefix)
    }
    :fragile => {
      edit writes = @fragile_writes.get_or_insert(u32(spot.body / cell_size), Writes {})
      writes = writes.plus_one()
    }
  }
}

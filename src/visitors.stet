// Counts the connections that aren't signed in, at all circuits, to keep room for officials.

const places_for_officials = 8

pub shared port Visitors = Crowd { admit, release }

// A visitor's place. It's given back when this is dropped, however the connection ends.
pub unique type Pass { id: Int } cleanup Visitors.release(id)

pub type Crowd {
  places: Int,  // how many connections fit, including officials'
  admitted: Set<Int> = Set(),
  next_id: Int = 0,
}
  // Eight places are always left. Where fewer than sixteen fit, half are, rounded down.
  claim @places - @admitted.size >= if @places < 16 { @places / 2 } else { 8 }
  claim every id in @admitted { id < @next_id }

pub fn Crowd.new(places: Int) -> Crowd {
  require places >= 0

  Crowd { places }
}

pub fn Crowd.admit(edit self) -> Pass? {
  // A visitor gets in whenever there's a place for one, and is then counted.
  claim (result is not none)
    == (old @admitted.size < if @places < 16 { (@places + 1) / 2 } else { @places - 8 })
  claim @admitted.size == old @admitted.size + if result is none { 0 } else { 1 }
  claim if result is some(pass) { @admitted.has(pass.id) and not (old @admitted).has(pass.id) }

  if @admitted.size >= @places - min(places_for_officials, @places / 2) { return none }

  id = @next_id
  @next_id += 1
  @admitted.add(id)
  Pass { id }
}

fn Crowd.release(edit self, id: Int) { @admitted.swap_remove(id) }

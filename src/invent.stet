// Invents a population register on two consecutive days, for demonstrations and timing.
//
// Overnight, a few people move, marry, arrive or leave, and there are three mass changes, each of
// which misses about one record in 200: a district is renamed, another gets new postcodes, and the
// pension goes up.
import random

pub type Day = yesterday | today

const header = "id,surname,given_name,born,street,postcode,district,status,allowance\n"

const given_names: List<Text> = [
  "Ada", "Bruno", "Cleo", "Dmitri", "Elif", "Farid", "Greta", "Hugo", "Ines", "Jonas", "Kaja",
  "Leon", "Mira", "Nils", "Oona", "Pavel", "Rosa", "Sami", "Tove", "Umar", "Vera", "Zoë",
]

const stems: List<Text> = [
  "Ash", "Birch", "Cold", "Dun", "Elm", "Fern", "Glen", "Hart", "Iron", "Kings", "Long", "Mill",
]

const endings: List<Text> = ["ford", "wick", "stead", "mere", "holt"]
const places: List<Text> = stems.flat_map(stem => endings.map(ending => "{stem}{ending}"))

const renamed_district = 7
const renumbered_district = 21
const flush_size = 1 << 16

table Status | allowance: Int {
  employed   | 0
  student    | 310
  retired    | 1180
}

// The names are indexes into the lists above.
type Person {
  id: Int,
  surname: Int,
  given_name: Int,
  born: Int,
  street: Int,
  house: Int,
  postcode: Int,
  district: Int,
  status: Status,
  allowance: Int,
  has_new_district_name: Bool = false,
}

// Passes one day's snapshot to `add`. Both days draw the same random numbers, so they agree about
// who lives where without either being kept in memory.
pub fn write_snapshot<E>(day: Day, people: Size, seed: Int, add: fn([u8]) fails E) {
  var rng = random.new(seed), out: Text = header, id = 100_000_000_000
  for _ in 0..people {
    id += 2 + rng.below(8)
    before = Person.new(id, edit rng)
    after = before.overnight(edit rng)
    arrival = if rng.below(2000) == 0 { some(Person.new(id + 1, edit rng)) } else { none }
    match day {
      :yesterday => before.write(edit out)
      :today => {
        if after is some(person) { person.write(edit out) }
        if arrival is some(person) { person.write(edit out) }
      }
    }

    if out.size >= flush_size {
      add(out)
      out.clear()
    }
  }

  add(out)
}

fn Person.new(id: Int, edit rng: random.Rng) -> Person {
  born = rng.between(1935, 2009)
  status: Status = if born < 1960 { :retired } else if born > 2002 { :student } else { :employed }
  var person = Person {
    id,
    surname: rng.below(places.size),
    given_name: rng.below(given_names.size),
    born: born * 10_000 + rng.between(1, 12) * 100 + rng.between(1, 28),
    street: 0,
    house: 0,
    postcode: 0,
    district: 0,
    status,
    allowance: status.allowance + if status is :retired { rng.below(600) } else { 0 },
  }

  person.move_house(edit rng)
  person
}

fn Person.move_house(edit self, edit rng: random.Rng) {
  @district = rng.below(places.size)
  @postcode = (10 + @district) * 1000 + rng.below(40)
  @street = rng.below(places.size)
  @house = rng.between(1, 120)
}

// Returns the person's record on the next day, or none if they've left the register.
fn Person.overnight(self, edit rng: random.Rng) -> Person? {
  var person = self
  if rng.below(200) > 0 {
    person.has_new_district_name = @district == renamed_district
    if @district == renumbered_district { person.postcode = 84_000 + @postcode % 1000 }
    if @status is :retired { person.allowance += 35 }
  }

  match rng.below(2000) {
    0 => return none
    1..=2 => person.surname = rng.below(places.size)
    3..=6 => {
      person.move_house(edit rng)
      person.has_new_district_name = person.district == renamed_district
    }
    else => {}
  }

  person
}

fn Person.write(self, edit out: Text) {
  district: Str = if @has_new_district_name { "Lakeside" } else { places[@district] }
  out.add("{@id},{places[@surname]},{given_names[@given_name]},{@born},")
  out.add("{@house} {places[@street]} Road,{@postcode},{district},{@status.name},{@allowance}\n")
}

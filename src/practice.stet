// The distances that can be practiced.
import ./court { meter }

// How far apart the friends start, in meters.
pub type Distance = Int where 10 <= it <= 80

pub type Mode = real | practice(Distance)

const step = 5

// What there is to choose from, for a player with this record: a real rally, then 10 m, 15 m and so
// on, up to the first that's wider than the record.
pub fn modes(record_distance: Int) -> List<Mode> {
  var offered: List<Mode> = [:real]
  for distance in 10..=80 by step {
    offered.push(:practice(distance))
    if distance * meter > record_distance { break }
  }

  offered
}

// How far from the net each friend starts.
pub fn stand(distance: Distance) -> Int { distance * meter / 2 }

// The lines, crowds and gestures that several files of tests share.
import ./card { Card, CrowdLine, Fountain }
import ./crowd { Crowd }
import ./gesture { Gesture, Sample, record }
import ./naming { name_of }
import ./space { Spot, point }
import ./streams { streams_of }

pub fn through(corners: [(Int, Int)]) -> List<Spot> { corners.map(((x, y)) => Spot { x, y }) }

pub fn level(y: Int, from: Int = 0, to: Int = 4800) -> CrowdLine { through([(from, y), (to, y)]) }

pub fn crowd_through(corners: [(Int, Int)]) -> Crowd { Crowd.along(through(corners)) }

pub fn level_crowd() -> Crowd { Crowd.along(level(2400)) }

pub fn over_level_crowd(fountains: List<Fountain>) -> Card {
  Card { crowd_line: level(2400), fountains }
}

// These two give the streams that some throws make over the level crowd.
pub fn members(throws: [Gesture]) -> List<List<Int>> {
  streams_of(throws, level_crowd()).map(stream => stream.members)
}

pub fn names(throws: [Gesture]) -> List<Text> {
  streams_of(throws, level_crowd()).map(stream => name_of(stream, throws))
}

// A toss from the level crowd and back to it.
pub fn hop(from: Int, to: Int) -> Gesture {
  through([(from, 2400), ((from + to) / 2, 800), (to, 2400)])
}

// It takes a third of a second to go 500 to the right. As a flutter, it swings a copy 105 to each
// side, in a lap of 40 frames.
pub fn dash() -> Gesture { List.filled_by(11, i => Spot { x: 250 + 50 * i, y: 500 }) }

// Records a hand that goes steadily to each corner, which is an x, a y and a time in milliseconds.
pub fn drawn(corners: [(Int, Int, Int)]) -> Gesture {
  var samples = List<Sample>()
  for i in 1..corners.size {
    ((x, y, began), (to_x, to_y, ended)) = (corners[i - 1], corners[i])
    for time in began..=ended by 10 {
      part = F64(time - began) / F64(ended - began)
      at = point(F64(x), F64(y)).mix(point(F64(to_x), F64(to_y)), part)
      samples.push(Sample { at, time: F64(time) })
    }
  }

  record(samples, 200.0) else panic("it's too short")
}

// A trailer's fleet number, drawn like the plate on its side.
import ../../src/journeys { TrailerTag }

pub view Plate(number: Str) { <span class="plate">{number}</span> }

pub view PlateLink(trailer: TrailerTag) {
  <a class="plate" href="/trailers/{trailer.id}">{trailer.number}</a>
}

pub view Plates(numbers: [Text]) {
  <span class="plates">
    for number in numbers { <Plate number={number}/> " " }
  </span>
}

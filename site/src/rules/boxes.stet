// Builds a plan's boxes: the sealed ones from the book, and the rest from the rations.
import ./book { Book }
import ./contents { Record, pack, pack_food }
import ./days { weekday }
import ./food_box { FoodBox }
import ./gear { carrier, holds, to_pack }
import ./itinerary { Itinerary, Visit }
import ./post { Destination, Parcel, can_collect, destination_of, mailing_day, open_day }
import ./rations { Ration, count_boxes_once, is_sealed, own_days }
import ./spares { are_allotted, is_piece_of }
import ./trip { Id, Miles, Trip, trailhead_id }

part specs/boxes

// Returns the boxes in the order of the trail.
pub fn all_boxes(
  book: Book,
  itinerary: Itinerary,
  allotted: [Ration],
  rations: [Ration],
) -> List<FoodBox> {
  proved require are_allotted(allotted, itinerary, book)
  proved require every piece in rations { allotted.any(whole => is_piece_of(piece, whole)) }
  proved require every ration in rations { is_sealed(ration.source) or not ration.is_spare }
  proved require count_boxes_once(rations)
  claim every id, _ in book.parcels { result.any(box => box.id == id) }
  claim every box in result { is_as_mailed(box, book.parcels) }
  claim if book.records.has(trailhead_id) { result.any(box => box.id == trailhead_id) }
  claim every box in result { is_as_recorded(box, book.records) }
  claim every ration in rations { has_its_box(ration, result) }
  claim every box in result { is_needed(box, rations) }
  claim every box in result { box.is_sealed() or not book.records.has(box.id) }
  claim every ration in allotted { keeps_its_gear(ration, result, book, itinerary) }
  claim have_own_stops(result)
  claim every box in result { knows_its_visit(box, itinerary.visits) }
  claim every box in result { is_ready_to_mail(box, book.trip) }
  claim every box in result { has_its_gear(box, book, itinerary) }
  claim every box in result { has_its_food(box, book.trip) }

  unsent = unsent_boxes(book, itinerary, allotted, rations)
  (unsent + sealed_boxes(book, itinerary)).sorted_by(box => mile_of(book, box.id).units)
}

// A box that spare food leaves with no days is dropped, unless it has gear.
fn unsent_boxes(
  book: Book,
  itinerary: Itinerary,
  allotted: [Ration],
  rations: [Ration],
) -> List<FoodBox> {
  proved require count_boxes_once(allotted) and allotted.all(ration => not ration.is_spare)
  claim have_own_stops(result)
  claim every ration in allotted { keeps_its_gear(ration, result, book, itinerary) }
  claim every ration in allotted {
    if ration.source == :unsent_box and own_days(rations, ration.pickup.id) > 0 {
      result.any(box => box.id == ration.pickup.id)
    }
  }

  claim every box in result {
    allotted.any(
      ration => ration.source == :unsent_box
        and box.visit == ration.pickup
        and box.id == ration.pickup.id
    )
      and box.contents.days == own_days(rations, box.id)
      and (box.contents.days > 0 or not box.contents.gear.is_empty())
      and not box.is_sealed()
      and is_ready_to_mail(box, book.trip)
      and has_its_gear(box, book, itinerary)
      and has_its_food(box, book.trip)
  }

  var boxes = List<FoodBox>()
  for at, ration in allotted {
    // Each box so far is for an earlier ration, so no stop gets a second.
    invariant have_own_stops(boxes)
    invariant every box in boxes {
      any earlier in 0..at {
        allotted[earlier].source == :unsent_box and box.id == allotted[earlier].pickup.id
      }
    }

    if ration.source != :unsent_box { continue }
    box = unsent_box(book, itinerary, ration.pickup, own_days(rations, ration.pickup.id))

    if box.contents.days > 0 or not box.contents.gear.is_empty() { boxes.push(box) }
  }

  boxes
}

fn sealed_boxes(book: Book, itinerary: Itinerary) -> List<FoodBox> {
  claim every id, _ in book.parcels { result.any(box => box.id == id) }
  claim if book.records.has(trailhead_id) { result.any(box => box.id == trailhead_id) }
  claim have_own_stops(result)
  claim every box in result {
    box.is_sealed()
      and is_as_mailed(box, book.parcels)
      and is_as_recorded(box, book.records)
      and knows_its_visit(box, itinerary.visits)
  }

  var boxes = book.parcels.map((id, parcel) => mailed_box(itinerary, id, parcel))
  if book.records.get(trailhead_id) is some(record) {
    boxes.push(recorded_box(book.trip, itinerary.visits[0], record))
  }

  boxes
}

fn unsent_box(book: Book, itinerary: Itinerary, visit: Visit, days: Int) -> FoodBox {
  claim result.id == visit.id and result.visit == visit
  claim result.contents.days == days and not result.is_sealed()
  claim is_ready_to_mail(result, book.trip)
  claim has_its_gear(result, book, itinerary) and has_its_food(result, book.trip)

  FoodBox {
    id: visit.id,
    to: destination_of(book.trip, visit.stop),
    contents: pack(book.trip, visit.id, days, to_pack(book, itinerary, visit.id)),
    status: if visit.is_trailhead() {
      :carried
    } else {
      :unsent(mailing_day(visit, book.trip.margin_days))
    },
    visit,
  }
}

fn mailed_box(itinerary: Itinerary, id: Id, parcel: Parcel) -> FoodBox {
  FoodBox {
    id,
    to: parcel.to,
    contents: parcel.contents,
    status: :mailed(parcel.mailed_on),
    visit: itinerary.visit_to(id),
  }
}

fn recorded_box(trip: Trip, start: Visit, record: Record) -> FoodBox {
  FoodBox {
    id: trailhead_id,
    to: destination_of(trip, start.stop),
    contents: record,
    status: :recorded,
    visit: start,
  }
}

// A box whose stop has been deleted goes last.
fn mile_of(book: Book, id: Int) -> Miles {
  if id == trailhead_id { 0 } else { book.trip.stops.get(id)?.mile else book.trip.length }
}

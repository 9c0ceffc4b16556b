// Orders the comparisons of long packages, so that each is read from its start to its end.
//
// A group would take one stretch from each of hundreds of revisions, which is more than a core has
// bookmarks for. So a few revisions make a band, and one core goes through those side by side. Like
// groups, bands only affect the time that's taken.
import ./packages
import ./store { Store }
import ./stretches { StretchId }
import ./survey { Plan }

// A band's stretches are taken in order of step, which never goes down within a file.
type Place { band: Size, step: Size }

// Returns each band's stretches, in the order that they're to be compared.
pub fn arrange(store: Store, plans: [Plan], max_files: Size) -> List<List<StretchId>> {
  var bands = List<List<StretchId>>(), file_counts = List<Size>(), places = Map<StretchId, Place>()
  if store.packings is none { return bands }
  for file in 0..store.files.size {
    count = store.stretch_count_of(file)
    if count < 2 or count > stretches.count_in(packages.max_content_size) { continue }
    ids = List.filled_by(count, position => store.stretch_at(file, position))
    if not ids.any(id => reads_long_package(store, id, plans[id])) { continue }

    band = if closest_band(ids, plans, places) is some(closest)
        and file_counts[closest] < max_files {
      closest
    } else {
      bands.push([])
      file_counts.push(0)
      bands.size - 1
    }

    bands[band].extend(ids)
    file_counts[band] += 1

    // A stretch waits for its first choice, even if the content has moved, and so finds it in the
    // pool.
    var step: Size = 0
    for id in ids {
      step = if place_of_first_choice(plans[id], places) is some(place) and place.band == band {
        max(step, place.step)
      } else {
        step + 1
      }

      places[id] = Place { band, step }
    }
  }

  for edit band in bands { band.sort_by_int(id => places[id].step) }
  bands
}

// A plain file belongs in a band too, if it's compared with a long package.
fn reads_long_package(store: Store, id: StretchId, plan: Plan) -> Bool {
  store.is_long_package(store.file_of(id))
    or plan.chosen().any(chosen => store.is_long_package(store.file_of(chosen)))
}

// Returns the band that has the most of these stretches' first choices.
fn closest_band(ids: [StretchId], plans: [Plan], places: Map<StretchId, Place>) -> Size? {
  chosen = ids.filter_map(id => place_of_first_choice(plans[id], places)?.band)
  chosen.max_by(band => chosen.count(other => other == band))
}

fn place_of_first_choice(plan: Plan, places: Map<StretchId, Place>) -> Place? {
  places.get(try plan.chosen().first())
}

// Finding a value in a file's text and spelling a new one are only tested, so the edited text is
// parsed again, and checked here before it's offered.
import ./agreement { holds }
import ./call_map { CallMap }
import ./network { Network }
import ./places { Place, text_at }
import ./settings_file { Files }
import ./waits { Amount }

// Whether `after` has the fitted values, and every other key is as it was `before`.
pub fn reads_back(network: Network, values: [Amount], before: Files, after: Files) -> Bool {
  require values.size == network.numbers.size
  claim every map: CallMap {
    if result and network.is_true_to(map, before) {
      holds(network.links(map, before), after, values)
    }
  }

  for at, number in network.numbers {
    amount = if number is some(found) {
      found.amount_in(after)
    } else {
      network.plan.settings[at].current
    }

    if amount != values[at] { return false }
  }

  free = unpinned_places(network)
  keeps_values(before, after, free) and keeps_values(after, before, free)
}

fn unpinned_places(network: Network) -> Set<Place> {
  claim every place in result {
    any number in network.numbers {
      number is some(found) and found.place == place and not found.is_pinned
    }
  }

  var places = Set<Place>()
  for number in network.numbers {
    if number is some(found) and not found.is_pinned { places.add(found.place) }
  }

  places
}

fn keeps_values(files: Files, others: Files, free: Set<Place>) -> Bool {
  claim every place: Place {
    if result and text_at(files, place) is some(text) {
      free.has(place) or text_at(others, place) == text
    }
  }

  for path, file in files {
    other = others.get(path) else return false
    if not file.keys_that_differ(other).all(key => free.has(Place { file: path, key })) {
      return false
    }
  }

  true
}

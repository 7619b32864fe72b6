// Orders the patches by what they do to the trips.
import ./kinds { Kind }
import ./patches { Patch }
import ./search { Length }
import ./trips { Trip }

// The counts are of trips.
pub data Impact {
  patch: Size,
  stopped: Int = 0,
  lengthened: Int = 0,
  delay: Length = 0,     // over all the trips that it lengthens
  helped: Int = 0,       // shorter or newly possible, by a route that drives over it
  unconfirmed: Int = 0,  // with no open route, and a likely one that drives over it
}

// No open route may cross a patch of these kinds, though a likely route may.
pub fn is_doubtful(kind: Kind) -> Bool {
  kind is :passing_object | :ghost | :speck | :rough_edge | :opening
}

// Returns an impact for each patch, the worst first.
pub fn rank(patches: [Patch], trips: [Trip]) -> List<Impact> {
  var impacts = List.filled_by(patches.size, patch => Impact { patch })
  for trip in trips {
    for cut in trip.cuts {
      edit impact = impacts[cut.patch]
      if trip.change() is :impossible { impact.stopped += 1 } else { impact.lengthened += 1 }
      impact.delay += cut.delay
    }

    likely = trip.now else continue
    for patch in likely.patches {
      kind = patches[patch].kind
      if trip.change() is :shorter(_) | :newly_possible and kind is :removed_shelving | :opening {
        impacts[patch].helped += 1
      }

      if trip.open is none and is_doubtful(kind) { impacts[patch].unconfirmed += 1 }
    }
  }

  impacts.sort_by(impact => {
    patch = patches[impact.patch]
    harm = (-impact.stopped, -impact.delay, -impact.lengthened)
    (harm, Int(patch.kind), -impact.unconfirmed, -impact.helped, -patch.squares.size)
  })

  impacts
}

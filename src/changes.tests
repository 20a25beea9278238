import ./record { Place }
import ./samples { day, public_id, ridge, ridge_square, stream, stream_square }

fn named(taxon: Str, place: Place) -> Record { Record { taxon, date: day(), place } }

fn compared(shown: PublicCopy?, wanted: Record?) -> Comparison {
  Comparison { target: Target { sighting_id: "a", public_id: public_id(1), record: wanted }, shown }
}

test "a sighting that becomes sensitive is blurred before it's renamed" {
  common = named("Rhinella", :exact(stream, "under the bridge"))
  rare = named("Atelopus varius", :blurred(stream_square))
  comparison = compared(:readable(common), rare)
  expect comparison.exposure() == :exact_place
  expect comparison.hiding()?.record == named("Rhinella", :blurred(stream_square))
  expect comparison.adding()?.record == rare
}

data Case { shown: Place?, wanted: Place?, hiding: Action? = none, adding: Action? = none }

test "each change of place takes the right steps" {
  noted: Place = :exact(stream, "under the bridge")
  bare: Place = :exact(stream, none)
  blurred: Place = :blurred(stream_square)
  for case in [
    Case { shown: none, wanted: none },
    Case { shown: noted, wanted: noted },
    Case { shown: blurred, wanted: blurred },
    Case { shown: none, wanted: blurred, adding: :publish },
    Case { shown: blurred, wanted: none, hiding: :withdraw },
    Case { shown: noted, wanted: blurred, hiding: :blur },
    Case { shown: blurred, wanted: noted, adding: :unblur },
    Case { shown: noted, wanted: bare, hiding: :redact },
    Case { shown: bare, wanted: noted, adding: :replace },
    Case { shown: noted, wanted: :exact(stream, "upstream"), hiding: :redact, adding: :replace },
    Case { shown: bare, wanted: :exact(ridge, none), hiding: :withdraw, adding: :publish },
    Case { shown: bare, wanted: :blurred(ridge_square), hiding: :withdraw, adding: :publish },
    Case { shown: blurred, wanted: :blurred(ridge_square), hiding: :withdraw, adding: :publish },
  ] {
    comparison = compared(
      copy_of(case.shown.map(place => named("Piper", place))),
      case.wanted.map(place => named("Piper", place)),
    )
    expect comparison.hiding()?.action == case.hiding
    expect comparison.adding()?.action == case.adding
    expect comparison.is_up_to_date() == (case.hiding is none and case.adding is none)
  }
}

test "a copy that can't be checked is withdrawn and published afresh" {
  comparison = compared(:unreadable, named("Piper", :blurred(stream_square)))
  expect comparison.exposure() == :unreadable
  expect comparison.hiding()?.action == :withdraw and comparison.adding()?.action == :publish
}

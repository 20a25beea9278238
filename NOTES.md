# Notes

## Open questions
SPEC.md is a brief, so these were decided without the owner.

1. **What is the portal's API?** None is given. README.md describes the plain REST one that's assumed.
2. **What if a blurred sighting's coordinates are corrected into another square?** It keeps its first square, since the spec says "always", and two squares would show that it lies near their border. So a badly mistyped sighting stays in the wrong square, and each run says so.
3. **Does a sensitive sighting still protect its outing after its row is deleted?** Yes, since the plant or animal may still be there, and an export may be incomplete. To release the outing, export that sighting once with its corrected name or outing.
4. **Is 0.1° (about 11 km) the right square for every species?** It's the only size. Each sighting shows its own square, so an outing that crosses a border shows both.
5. **Should a record that was once public and exact be given a sensitive name?** It is, once its outing is blurred. It keeps its identifier, as the spec demands, so whoever kept the old copy can link the two. Listing the species as `withhold` avoids that.

## What must always hold
1. A sensitive sighting, and every other sighting from its outing, is never published with its coordinates or its locality notes.
2. Nothing that adds detail is sent until the public copies show that everything to be hidden is hidden.
3. A blurred record always shows the same grid square.
4. Each sighting keeps exactly one public identifier, through every correction, withdrawal and crash.
5. A run never says that all is well while a public copy shows what should be hidden.

## Other rules
- One bad row, in either file, refuses the whole run, since that row may be the one that protects others. So does an id that's used twice.
- Outings are the same if they differ only in case or spacing. Sighting ids have to match exactly, and a changed id is a new sighting.
- A listed name covers any identification that has its words, whatever the case, accents, hyphens, subspecies, author or "cf.". If several listings cover it, `withhold` wins.
- A listing with an author, a subspecies or "spp." is refused, since it could silently cover nothing. A list with just its header is accepted, and unblurs everything.
- Coordinates are rounded to six places. A point on a border belongs to the square to its north or east.
- A blurred record still shows its name and its date. No record shows its outing, its database id or any other column.
- A new name or date counts as adding detail. Taking down old notes or old coordinates counts as hiding it, so a record whose coordinates are corrected is withdrawn, and then published again under the same identifier.
- A public copy with fields that the tool doesn't know counts as exposed, and is withdrawn and published afresh.
- A public record that isn't in the ledger is never touched, and holds back every addition. Restore the ledger, or remove that record at the portal.
- A change that fails doesn't stop the others in its round, unless a whole batch of 64 finds the portal unavailable.
- The output never has a coordinate or a locality note.

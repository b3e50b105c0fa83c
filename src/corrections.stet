// Rewrites the branch's steps and files, so that they mean what they did once records have moved.
import ./digests
import ./document
import ./journal { Acceptance, Action, Entry }
import ./moves { Moves }
import ./names { ClauseId, Number }
import ./old_names { Place }
import ./register { Proposal, Replacement }

// How a text that the branch proposed is corrected, and the digest that it then has.
data Correction { numbers: Map<Number, Number>, digest: Text }

pub type Corrections {
  pub readonly moves: Moves,
  // by the record's new file and the text's old digest
  texts: Map<(Text, Text), Correction> = Map(),
}

// It starts from what earlier merges made of the shared side's texts.
pub fn Corrections.new(take moves: Moves, shared: [Entry]) -> Corrections {
  var texts = Map<(Text, Text), Correction>()
  for entry in shared {
    (:proposed(proposal), some(origin)) = (entry.action, entry.origin) else continue
    for digest in origin.digests {
      texts[(entry.file, digest)] = Correction { numbers: Map(), digest: proposal.digest }
    }
  }

  Corrections { moves, texts }
}

// The steps have to come in order, since later ones name a proposal by its digest.
pub fn Corrections.step(edit self, entry: Entry) -> Entry {
  Place { number, file } = @moves.place(entry.number, entry.file)
  action: Action = match entry.action {
    :proposed(proposal) => :proposed(@proposal(file, proposal))
    :accepted(Acceptance { digest, from, replaces }) => :accepted(Acceptance {
      digest: @digest(file, digest),
      from,
      replaces: replaces.map(targets => @targets(targets)),
    })
    :created | :rejected(_) | :dismissed | :discarded => entry.action
  }

  Entry { ..entry, number, file, action }
}

fn Corrections.proposal(edit self, file: Str, proposal: Proposal) -> Proposal {
  var numbers = Map<Number, Number>(), corrected = copy proposal
  for target, replacement in proposal.replaces {
    if @moves.places.get(replacement.file) is some(place) { numbers[target.number] = place.number }
  }

  if not numbers.is_empty() {
    corrected.text =
      document.retarget(proposal.text, numbers).into_text() else panic("only digits change")
    corrected.digest = digests.of(corrected.text)
  }

  corrected.replaces = @targets(proposal.replaces)
  @texts[(file, proposal.digest)] = Correction { numbers, digest: corrected.digest }
  corrected
}

fn Corrections.targets(self, replaces: Map<ClauseId, Replacement>) -> Map<ClauseId, Replacement> {
  Map.of_pairs(replaces.map((target, replacement) => {
    Place { number, file } = @moves.place(target.number, replacement.file)
    digest = replacement.digest.map(seen => @digest(file, seen))
    (ClauseId { ..target, number }, Replacement { ..replacement, file, digest })
  }))
}

fn Corrections.digest(self, file: Str, digest: Str) -> Text {
  @texts.get((file, digest))?.digest else digest
}

// Returns none unless the branch proposed this text for the record that now has this file.
pub fn Corrections.proposed_text(self, file: Str, contents: [u8]) -> List<u8>? {
  correction = try @texts.get((file, digests.of(document.normalize(contents))))
  document.retarget(contents, correction.numbers)
}

// Chooses what the table is told of the reasons for a verdict, and verdict.stet words it. It's
// given only the case and the facts that everyone knows, so it can't let slip a hidden card that
// wasn't cited.
import ./cards { suit_of }
import ./command { Name }
import ./evidence { Case, Clue }
import ./history { History }
import ./search
import ./verdict

// `listed_facts` are the ones that the text gives.
pub data Conviction { text: Text, listed_facts: List<Clue> }

pub fn of_conviction(case: Case, names: [Name]) -> Conviction {
  proved require case.rules_out_honesty()

  // The facts that are listed were all cited, and are enough by themselves.
  claim before verdict.conviction(core, _) { is_enough(core, case) }

  // What's kept for later stories is just what was listed.
  claim last verdict.conviction(core, _) returned _ and result.listed_facts == core.clues

  core = without_spare_clues(case)
  Conviction { text: verdict.conviction(core, names), listed_facts: core.clues }
}

spec fn is_enough(core: Case, case: Case) -> Bool {
  (core.moves, core.accused, core.time, core.led) == (case.moves, case.accused, case.time, case.led)
    and (every clue in core.clues { case.clues.has(clue) })
    and core.rules_out_honesty()
}

// Drops each clue that the conviction can do without. Cards of the led suit make the shortest
// proofs, and are usually enough, so they're tried alone first and are the last to be dropped.
fn without_spare_clues(case: Case) -> Case {
  claim if case.rules_out_honesty() { is_enough(result, case) }

  var core = Case { ..case, clues: case.clues.filter(clue => suit_of(clue.card) == case.led) }
  if search.find(core) is :alibi(_) { core = copy case }
  for clue in core.clues.sorted_by(clue => suit_of(clue.card) == case.led) {
    smaller = Case { ..core, clues: core.clues.filter(other => other != clue) }
    if search.find(smaller) is not :alibi(_) { core = smaller }
  }

  core
}

// The alibi that decided the verdict only had to fit the case, so the table might see through it.
// What's told is a story, which also fits the facts that everyone knows. Those may prove the fib,
// and then there's no story to tell.
pub fn of_acquittal(case: Case, public_facts: [Clue], names: [Name]) -> Text {
  // A story that's told fits the case and the public facts.
  claim before verdict.acquittal(worded_case, story, _) {
    worded_case == case and is_story(story, case, public_facts)
  }

  // One is told whenever there is one.
  claim every candidate: History {
    if is_story(candidate, case, public_facts) { verdict.acquittal called }
  }

  :alibi(story) = search.find(Case { ..case, clues: case.clues + public_facts })
    else return verdict.acquittal_without_story
  verdict.acquittal(case, story, names)
}

spec fn is_story(candidate: History, case: Case, public_facts: [Clue]) -> Bool {
  case.is_alibi(candidate) and every fact in public_facts { fact.holds_in(candidate) }
}

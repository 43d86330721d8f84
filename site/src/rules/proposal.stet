// The five verdicts that are on offer for a question, while the trainer weighs them.
import ./picking { first_new_key }
import ./quiz { Question }
import ./suspicion { Rival }
import ./verdict { Verdict }

pub table VerdictKind | title: Str {
  keep                | "Keep it"
  rekey               | "Change the key"
  accept_two          | "Accept two answers"
  withdraw            | "Withdraw it"
  give_mark           | "Give everyone the mark"
}

// `chosen` starts as none, since the page never picks a verdict for the trainer.
pub data Proposal { chosen: VerdictKind? = none, new_key: Text, first: Text, second: Text }

pub fn Proposal.new(question: Question, rival: Rival?, recorded: Verdict?) -> Proposal {
  claim (result.chosen is none) == (recorded is none)

  // The form opens on the recorded verdict, so editing its reason can't change it.
  claim if result.chosen is some(kind) and result.verdict(kind, question) is some(offered) {
    recorded == offered
  }

  start = Proposal {
    new_key: first_new_key(question, rival),
    first: question.keyed,
    second: rival?.choice else question.keyed,
  }

  match recorded else return start {
    :keep => Proposal { ..start, chosen: :keep }
    :rekey(new_key) => Proposal { ..start, chosen: :rekey, new_key }
    :accept_two(first, second) => Proposal { ..start, chosen: :accept_two, first, second }
    :withdraw => Proposal { ..start, chosen: :withdraw }
    :give_mark => Proposal { ..start, chosen: :give_mark }
  }
}

// This is none if the new key is the old one, or the two answers are the same.
pub fn Proposal.verdict(self, kind: VerdictKind, question: Question) -> Verdict? {
  // A card never previews or records another card's verdict.
  claim match result {
    some(:keep) => kind == :keep
    some(:rekey(keyed)) => kind == :rekey and keyed == @new_key and keyed != question.keyed
    some(:accept_two(one, other)) =>
      kind == :accept_two and one == @first and other == @second and one != other
    some(:withdraw) => kind == :withdraw
    some(:give_mark) => kind == :give_mark
    none =>
      (kind == :rekey and @new_key == question.keyed) or (kind == :accept_two and @first == @second)
  }

  match kind {
    :keep => :keep
    :rekey => if @new_key == question.keyed { none } else { :rekey(@new_key) }
    :accept_two => if @first == @second { none } else { :accept_two(@first, @second) }
    :withdraw => :withdraw
    :give_mark => :give_mark
  }
}

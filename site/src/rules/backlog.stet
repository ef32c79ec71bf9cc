// A mistake stays open until it has been put right twice. That holds alike for a misread pattern
// (troubles.stet) and for a wrong action in a meeting (open_meetings.stet).

const times_to_close = 2

// Only the newest few are reviewed, so that each comes round soon enough to be remembered.
const in_play = 5

// An answer that's right or wrong about some subject, such as a pattern of lights.
pub trait Marked: Copy + Equal + Owned {
  type Subject: Copy + Equal + Owned
  subject(self) -> Self.Subject
  is_right(self) -> Bool
}

// A wrong answer, and how many right ones are still owed on its subject. Each kind is a record of
// its own, since they're saved under different names.
pub trait Debt: Copy + Equal + Owned {
  type Answer: Marked
  answer(self) -> Self.Answer
  times_owed(self) -> Int
  of(answer: Self.Answer, owed: Int) -> Self
    claim identical(result.answer(), answer) and result.times_owed() == owed
}

type SubjectOf<A: Marked> = A.Subject

pub fn Debt.subject(self) -> SubjectOf<Self.Answer> { @answer().subject() }

// One that isn't sound can come from damage, or from a change to the marking.
pub fn Debt.is_sound(self) -> Bool {
  claim result == (not @answer().is_right() and 1 <= @times_owed() <= 2)

  not @answer().is_right() and 1 <= @times_owed() <= times_to_close
}

// The debts are listed from the oldest to the newest.
pub type Backlog<D: Debt> { pub readonly open: List<D> }
  // No right answer is ever held against the student.
  claim every debt in @open { not debt.answer().is_right() }
  claim every debt in @open { 1 <= debt.times_owed() <= 2 }
  claim has_no_subject_twice(@open)

pub spec fn has_no_subject_twice<D: Debt>(open: [D]) -> Bool {
  every later in 0..open.size {
    every earlier in 0..later { open[earlier].subject() != open[later].subject() }
  }
}

// How many more right answers are owed on this subject, which is 0 if it isn't open.
pub spec fn owed_on<D: Debt>(open: [D], subject: SubjectOf<D.Answer>) -> Int {
  open.sum(debt => if debt.subject() == subject { debt.times_owed() } else { 0 })
}

spec fn apart_from<D: Debt>(open: [D], subject: SubjectOf<D.Answer>) -> [D] {
  open.filter(debt => debt.subject() != subject)
}

// What one answer does to what's owed on a subject. A wrong one makes it two, a right one takes one
// off, and one about another subject changes nothing.
pub spec fn owed_after<A: Marked>(owed: Int, subject: A.Subject, answer: A) -> Int {
  if answer.subject() != subject { return owed }
  if answer.is_right() { max(owed - 1, 0) } else { 2 }
}

pub spec fn owed_after_all<A: Marked>(owed: Int, subject: A.Subject, answers: [A]) -> Int {
  newest = answers.last() else return owed
  owed_after(owed_after_all(owed, subject, answers[..answers.size - 1]), subject, newest)
}

// Takes up a list that was saved, but for any debt that isn't sound or repeats an earlier subject.
pub fn Backlog.resumed(saved: [D]) -> Backlog<D> {
  spec sound = saved.filter(it => it.is_sound())
  claim if has_no_subject_twice(sound) { result.open == sound }

  // Whatever else is in the list, a sound debt's subject stays open, and none is made up.
  claim every debt in sound { result.open.any(it => it.subject() == debt.subject()) }
  claim every debt in result.open { saved.has(debt) }

  var open = List<D>()
  for debt in saved {
    if not debt.is_sound() { continue }
    subject = debt.subject()
    if not open.any(earlier => earlier.subject() == subject) { open.push(debt) }
  }

  Backlog { open }
}

pub fn Backlog.after(answers: [D.Answer], carried: [D] = []) -> Backlog<D> {
  spec start = Backlog<D>.resumed(carried)
  claim every subject: SubjectOf<D.Answer> {
    owed_on(result.open, subject) == owed_after_all(owed_on(start.open, subject), subject, answers)
  }

  claim if carried.is_empty() and answers.all(answer => answer.is_right()) {
    result.open.is_empty()
  }

  claim if answers.last() is some(mistake) and not mistake.is_right() {
    result.open.last() == D.of(mistake, 2)
  }

  var backlog = Backlog<D>.resumed(carried)
  for answer in answers { backlog.learn(answer) }
  backlog
}

pub fn Backlog.learn(edit self, answer: D.Answer) {
  claim every subject: SubjectOf<D.Answer> {
    owed_on(@open, subject) == owed_after(owed_on(old @open, subject), subject, answer)
  }

  // Right or wrong, it leaves the debts of other subjects as they were, and in their order.
  claim apart_from(@open, answer.subject()) == apart_from(old @open, answer.subject())

  // A right answer never brings a new debt, or makes one worse.
  claim if answer.is_right() {
    every debt in @open {
      any earlier in old @open {
        earlier.answer() == debt.answer() and earlier.times_owed() >= debt.times_owed()
      }
    }
  }

  claim if not answer.is_right() { @open.last() == D.of(answer, 2) }

  subject = answer.subject()
  if answer.is_right() {
    proof credit_touches_one_subject(@open, subject)
    @open = @open.map(debt => credited(debt, subject)).filter(debt => debt.times_owed() > 0)
  } else {
    @open = @open.filter(debt => debt.subject() != subject)
    proof filter_all(@open, debt => debt.subject() != subject)
    @open.push(D.of(answer, times_to_close))
  }
}

fn credited<D: Debt>(debt: D, subject: SubjectOf<D.Answer>) -> D {
  if debt.subject() == subject { D.of(debt.answer(), debt.times_owed() - 1) } else { debt }
}

// Those of these mistakes that are reviewed. Both lists go from the oldest to the newest.
pub fn due_among<A: Marked>(mistakes: [A]) -> List<A> {
  claim result == mistakes[max(mistakes.size - 5, 0)..]

  mistakes[max(mistakes.size - in_play, 0)..]
}

// This is what lets the logbook sum up its oldest answers, and go on from there.
pub proof fn answers_can_be_split<A: Marked>(
  owed: Int,
  subject: A.Subject,
  first: [A],
  second: [A],
) {
  claim owed_after_all(owed, subject, first + second)
    == owed_after_all(owed_after_all(owed, subject, first), subject, second)

  if not second.is_empty() {
    answers_can_be_split(owed, subject, first, second[..second.size - 1])
  }
}

proof fn credit_touches_one_subject<D: Debt>(open: [D], subject: SubjectOf<D.Answer>) {
  require every debt in open { 1 <= debt.times_owed() <= times_to_close }
  require has_no_subject_twice(open)

  spec left = open.map(debt => credited(debt, subject)).filter(debt => debt.times_owed() > 0)
  claim has_no_subject_twice(left)
  claim apart_from(left, subject) == apart_from(open, subject)
  claim owed_on(left, subject) == max(owed_on(open, subject) - 1, 0)
  claim every other: SubjectOf<D.Answer> {
    other == subject or owed_on(left, other) == owed_on(open, other)
  }

  if not open.is_empty() { credit_touches_one_subject(open[..open.size - 1], subject) }
}

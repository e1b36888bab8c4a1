// What the page says in the same way about an object and a type.
import ./facts { ObjectFacts, object_facts }
import ./heap/experiment { Experiment, Fate }
import ./kinds { KindFacts, kind_facts }
import ./subject { Subject }
import ./text/sizes { size_text }

pub type SubjectFacts = object(ObjectFacts) | kind(KindFacts)

pub fn subject_facts(experiment: Experiment, subject: Subject) -> SubjectFacts {
  match subject {
    :object(id) => :object(object_facts(experiment, id))
    :kind(name) => :kind(kind_facts(experiment, name))
  }
}

pub fn SubjectFacts.subject(self) -> Subject {
  match self {
    :object(object) => :object(object.id)
    :kind(kind) => :kind(kind.name)
  }
}

pub fn SubjectFacts.title(self) -> Text {
  match self {
    :object(object) => object.name
    :kind(kind) => kind.title
  }
}

pub fn SubjectFacts.fate(self) -> Fate {
  match self {
    :object(object) => object.fate
    :kind(kind) => kind.fate()
  }
}

pub fn SubjectFacts.retained(self) -> Int? {
  match self {
    :object(object) => object.retained
    :kind(kind) => kind.retained
  }
}

pub fn SubjectFacts.is_root(self) -> Bool { self is :object(object) and object.is_root }

// What it retains, or else whether it's freed or garbage.
pub fn SubjectFacts.standing(self) -> Text {
  if @retained() is some(bytes) { "retains {size_text(bytes)}" } else { @fate().name }
}

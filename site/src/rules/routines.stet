// Whatever she can be asked to skate.
import ./acts { Act, Script }
import ./encores { Encore }

pub type Routine = act(Act) | encore(Encore)

pub fn Routine.script(self) -> Script {
  match self {
    :act(act) => act.script()
    :encore(encore) => encores.setting(encore).script
  }
}

pub fn Routine.name(self) -> Text {
  match self {
    :act(act) => "Act {act.numeral}"
    :encore(encore) => "Encore {encore}"
  }
}

pub fn Routine.title(self) -> Text {
  if self is :act(act) { act.title } else { @name() }
}

pub fn Routine.lesson(self) -> Str {
  match self {
    :act(act) => act.lesson
    :encore(_) => "Look past a trunk to see where it leads. Circle it to ink the map."
  }
}

// The last act and the last encore have none.
pub fn Routine.next(self) -> Routine? {
  match self {
    :act(act) => Routine.act(try act.next())
    :encore(encore) => Routine.encore(try Encore.of(encore + 1))
  }
}

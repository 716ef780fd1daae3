// The page's state: the bench that's saved in this browser, and what follows from it.
import storage
import ./drawing/sketch { Sketch }
import ./rules/manual { steps_of }
import ./rules/sample { femur }
import ./rules/warnings { warnings_for }

live saved = storage.slot("bench", femur(), area: :unsent)

pub live work = @saved.value
pub live steps = steps_of(@work.plan)
pub live alerts = warnings_for(@steps, @work.notes)
pub live drawing = Sketch(@work.fragments)

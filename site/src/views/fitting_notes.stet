// Where the person records what dry fitting showed.
import ./fitting_map { FittingMap }
import ./fragment_table { FragmentTable }
import ./trap_notes { TrapNotes }

pub view FittingNotes() {
  <FittingMap/>
  <div class="notebook">
    <section class="contacts">
      <h2>"Which fragments touch"</h2>
      <FragmentTable/>
    </section>
    <section>
      <h2>"Which can be trapped"</h2>
      <TrapNotes/>
    </section>
  </div>
}

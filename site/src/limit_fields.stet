// The three daily limits, as the line's form and light duty's both ask for them.
import editing { Draft }
import ../../share/strain { Limits }
import ./layout { Field }

pub view LimitFields(edit limits: Draft<Limits>) {
  <div class="body-parts">
    <Field label="Wrists" type="number" value={edit @limits.wrists} required/>
    <Field label="Shoulders" type="number" value={edit @limits.shoulders} required/>
    <Field label="Back" type="number" value={edit @limits.back} required/>
  </div>
}

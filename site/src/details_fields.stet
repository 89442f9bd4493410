// The fields for a business's name and contact details, which several forms share.
import editing { Draft }
import ../../src/typed_details { Details }
import ./layout { Field }

pub view DetailsFields(edit details: Draft<Details>) {
  <Field label="Business" value={edit @details.name} required autocomplete="off"/>
  <ContactFields details={edit @details}/>
}

pub view ContactFields(edit details: Draft<Details>) {
  <div class="row side-by-side">
    <Field label="Contact person" value={edit @details.person} autocomplete="off"/>
    <Field label="Phone" type="tel" value={edit @details.phone} autocomplete="off"/>
  </div>
  <Field label="Email" inputmode="email" value={edit @details.email} autocomplete="off"/>
  <div><label>"Notes" <textarea value={edit @details.notes}></textarea></label></div>
}

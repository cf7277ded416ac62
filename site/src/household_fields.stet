// The fields that setting up a household and editing it share.
import editing { Draft }
import ../../src/households { Profile }
import ./layout { Field }

pub view ProfileFields(edit profile: Draft<Profile>) {
  <div class="fields">
    <Field label="Household name" value={edit @profile.name} placeholder="The Okafors" required/>
    <Field label="Number of children" type="number" value={edit @profile.children} required/>
  </div>
  <label>
    "Introduce yourselves"
    <textarea
      value={edit @profile.introduction}
      placeholder="Ada is in 2nd grade and Theo is in kindergarten. We have a yard and a calm old dog."
    ></textarea>
  </label>
}

// Another household's name and number of children.
import avatar { Avatar }
import ../../share/words

pub view HouseholdBadge(name: Str, children: Int) {
  <div class="household">
    // Otherwise nearly every household's initials would start with T.
    <Avatar name={name.strip_prefix("The ") else name}/>
    <div><b>{name}</b><small class="muted">{words.children(children)}</small></div>
  </div>
}

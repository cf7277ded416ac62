// Another household's name and number of children. Its adults are named too, since two households
// may have the same name.
import avatar { Avatar }
import ../../share/words

pub view HouseholdBadge(name: Str, adults: List<Text>, children: Int) {
  <div class="household">
    // Otherwise nearly every household's initials would start with T.
    <Avatar name={name.strip_prefix("The ") else name}/>
    <div>
      <b>{name}</b><small class="muted">"{adults.join(", ")} · {words.children(children)}"</small>
    </div>
  </div>
}

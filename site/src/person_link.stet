import avatar { Avatar }

pub view PersonLink(id: Str, name: Str) {
  <a class="person" href="/crew/{id}" aria-label={name}><Avatar name={name}/><span>{name}</span></a>
}

// The page for an address with nothing behind it, and a link that leads on from there.
pub view NotFound(heading: Str, link: Str, to: Href) {
  <title>"Not found · Connection Register"</title>
  <div class="empty">
    <h1>{heading}</h1>
    <a class="button" href={to}>{link}</a>
  </div>
}

// An object's or a type's name, on one line. One that doesn't fit keeps its end, so whatever takes
// the pointer or the focus for it has to show all of it.
pub view ShortName(text: Str, ...span) {
  <span class="clipped keeps-end" ...><bdi>{text}</bdi></span>
}

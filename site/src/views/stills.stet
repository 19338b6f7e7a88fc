// The strip of tags under the scanner, each on the image that it was made on.
import icons { Icon }
import ../pictures/sector { pixel_of }
import ../rules/exam { most_tags }
import ../rules/tags { Tag }
import ../session
import ./image { Image }
import ./pins { Pin, Pins }

pub view Stills() {
  <section class="stills" aria-label="Your tags" tabindex="-1">
    if session.tags.is_empty() {
      <p class="none">"No tags yet. Freeze the image, and tag each lamb once."</p>
    } else {
      <ol>
        // Each tag keeps its own buttons, so a second press on Remove can't take the next tag too.
        for i, tag in session.tags key tag {
          <li>
            <Still position={i} tag={tag}/>
            <span>"Tag {i + 1}"</span>
            <button
              class="ghost icon small"
              aria-label="Remove tag {i + 1}"
              on.click={session.remove_tag(tag)}
            >
              <Icon name={icons.x}/>
            </button>
          </li>
        }
      </ol>
    }
    if session.tags.size == most_tags {
      <p role="status">"That's all {most_tags} tags. Remove one to make another."</p>
    }
  </section>
}

// A still has only its own pin, which may stand out above it.
const frame = sector.frame.grown_by(200.0)

view Still(position: Int, tag: Tag) {
  at = pixel_of(tag.spot)

  <button class="plain still" aria-label="Show tag {position + 1}" on.click={session.revisit(tag)}>
    <Image anatomy={session.anatomy} probe={tag.probe} is_colored={session.is_revealed}/>
    <svg viewBox={sector.frame.view_box()} aria-hidden="true">
      <Pins pins={[Pin { position, at }]} frame={frame} scale={4.5}/>
    </svg>
  </button>
}

// A notice as visitors see it.
import icons { Icon }
import ../../share/river_time
import ../../src/notices { Notice }

pub view NoticeCard(notice: Notice, children: view()) {
  <article class="notice kind-{notice.kind.name}">
    <Icon name={if notice.kind is :warning { icons.siren } else { icons.megaphone }}/>
    <div>
      <p class="text">{notice.text}</p>
      <small>
        if notice.kind is :warning { "Warning" } else { "Update" }
        " from the duty officer, {river_time.full_text(notice.published_at)}"
      </small>
      children()
    </div>
  </article>
}

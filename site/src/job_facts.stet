// The small parts that describe a repair, wherever it's shown.
import icons { Icon }
import ../../share/flat { Flat }
import ../../share/house { House }
import ../../share/job { Job, length_text }

pub view FlatTag(flat: Flat, house: House) {
  <span class="flat-tag flat-{flat}">
    <i aria-hidden="true" data-flat="{flat}"></i>{house.flat_name(flat)}
  </span>
}

pub view JobFacts(job: Job, house: House, has_flats: Bool = true) {
  <p class="facts">
    for flat in job.flats if has_flats { <FlatTag flat={flat} house={house}/> }
    <span><Icon name={icons.clock}/>{length_text(job.minutes)}</span>
    if not job.worker.is_blank() { <span><Icon name={icons.hard_hat}/>{job.worker}</span> }
  </p>
  if not job.note.is_blank() { <p class="note">{job.note}</p> }
}

import ../rules/bands { Aging, Band }
import ./words { percent }

// A thin bar that shows how a balance is shared among the bands.
pub view BandBar(aging: Aging) {
  <span class="band-bar" aria-hidden="true">
    for band in Band.all {
      share = percent(aging.in_band(band), aging.open())
      <span class="band-{band.name}" style.width="{share}%"></span>
    }
  </span>
}

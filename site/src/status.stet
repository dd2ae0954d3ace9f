// The words and the color for each state that a commission can be in.
import ../../share/shown { Status }

pub view StatusBadge(status: Status) {
  <span class="badge {tone(status)}">{label(status)}</span>
}

pub table label(status: Status) -> Str {
  :fair      => "Open"
  :short     => "Below the minimum"
  :lapsed    => "Date has passed"
  :weaving   => "On the loom"
  :finished  => "Finished"
  :withdrawn => "Withdrawn"
  :canceled  => "Canceled"
}

table tone(status: Status) -> Literal {
  :fair                   => "success"
  :short                  => "danger"
  :lapsed                 => "warning"
  :weaving                => "hue-1"
  :finished               => "success"
  :withdrawn or :canceled => "closed"
}

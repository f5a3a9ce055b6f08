// The rule for what a file's times become.
import system { FileTime }

// The release time, in whole seconds since 1970, as in SOURCE_DATE_EPOCH.
pub type Epoch = Int where it >= 0

pub data Times { modified: FileTime, accessed: FileTime }

pub fn is_late(time: FileTime, epoch: Epoch) -> Bool {
  claim result == not is_at_or_before(time, epoch)

  time.seconds > epoch or (time.seconds == epoch and time.subsecond_nanos > 0)
}

// Whether either time is after the epoch.
pub fn Times.are_late(self, epoch: Epoch) -> Bool {
  claim result == not (is_at_or_before(@modified, epoch) and is_at_or_before(@accessed, epoch))

  is_late(@modified, epoch) or is_late(@accessed, epoch)
}

// Each time is lowered by itself, so one that's already early stays as it is.
pub fn Times.clamped(self, epoch: Epoch) -> Times {
  claim is_clamp_of(result.modified, @modified, epoch)
  claim is_clamp_of(result.accessed, @accessed, epoch)

  // No time is ever raised, and none stays late.
  claim result.modified <= @modified and result.accessed <= @accessed
  claim not result.are_late(epoch)

  limit = FileTime { seconds: epoch, subsecond_nanos: 0 }
  Times {
    modified: if is_late(@modified, epoch) { limit } else { @modified },
    accessed: if is_late(@accessed, epoch) { limit } else { @accessed },
  }
}

pub spec fn is_at_or_before(time: FileTime, epoch: Int) -> Bool {
  time.seconds < epoch or (time.seconds == epoch and time.subsecond_nanos <= 0)
}

pub spec fn is_clamp_of(new: FileTime, original: FileTime, epoch: Int) -> Bool {
  if is_at_or_before(original, epoch) {
    new == original
  } else {
    new.seconds == epoch and new.subsecond_nanos == 0
  }
}

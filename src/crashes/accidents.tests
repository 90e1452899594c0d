// Helpers that stop an update or a repair part of the way through, on a copy of the fake disk.
import io
import system { FakeDisk }
import ../fixture { Command, repair, repair_listing, run }
import ../refusal { Refusal }

with Fs, Disk, FileInfo, FileControl = FakeDisk.new()

pub type Job = update(folders: List<Text>, Command) | repair(folders: List<Text>)

fn Job.folders(self) -> List<Text> {
  match self {
    :update(folders, _) | :repair(folders) => folders
  }
}

// A repair adds its lines to `listed` as it goes.
fn Job.succeeds(self, edit listed: List<Text>) -> Bool {
  {
    match self {
      :update(folders, command) => run(folders, command)
      :repair(folders) => repair_listing(folders, edit listed)
    }

    true
  } catch _ {
    false
  }
}

// A disk error is followed by a power cut, since what a failed sync lost reads back until then. A
// repair that comes between the two mustn't build on it.
pub type Accident = kill | power_cut | torn_power_cut | disk_error | disk_error_and_repair

// After any of these, the store is fit for its next command.
pub fn each_accident() -> Accident {
  each(:kill, :power_cut, :torn_power_cut, :disk_error_and_repair)
}

// `disk` is as the accident left it, after that many `steps`. `was_reached` is false if the job
// ended first. `listed` is what a repair had listed, unless it was killed.
pub data Aftermath {
  disk: FakeDisk,
  steps: Int,
  was_reached: Bool,
  has_succeeded: Bool,
  listed: List<Text> = [],
}

// Runs a job on a copy of the disk, with an accident after that many changes.
pub fn Accident.strike(self, job: Job, steps: Int) -> Aftermath {
  var disk = Disk.at_snapshot()
  match self {
    :kill => disk.snapshot_at = steps
    :power_cut | :torn_power_cut => disk.power_loss_after = steps
    :disk_error | :disk_error_and_repair => disk.failing_changes = [steps]
  }

  disk.garbles_torn_writes = true
  var has_succeeded = false, listed = List<Text>()
  with Fs, Disk, FileInfo, FileControl = edit disk { has_succeeded = job.succeeds(edit listed) }

  var was_reached = not has_succeeded
  match self {
    :kill => {
      // A kill is a snapshot, so the job itself runs on to its end.
      expect has_succeeded
      was_reached = disk.has_snapshot()
      return Aftermath {
        disk: disk.at_snapshot(),
        steps,
        was_reached,
        has_succeeded: not was_reached,
      }
    }
    :power_cut => disk.restart(0)
    :torn_power_cut => disk.restart(steps + 1)
    :disk_error | :disk_error_and_repair => {
      was_reached = disk.failing_changes.is_empty()
      disk.failing_changes = []
      if self is :disk_error_and_repair {
        with Fs, Disk, FileInfo, FileControl = edit disk { _ = repair(job.folders()) }
      }

      disk.restart(0)
    }
  }

  Aftermath { disk, steps, was_reached, has_succeeded, listed }
}

pub type Sweep { job: Job, accidents: List<Accident>, stride: Int, next_steps: Int? = 0 }

// Gives the aftermath of an accident at each of the job's changes to the disk, and last of all that
// of a run which ended first. The `accidents` take turns.
pub fn at_each_step(take job: Job, take accidents: List<Accident>, stride: Int = 1) -> Sweep {
  Sweep { job, accidents, stride }
}

pub Sweep is Iterator {
  fn next(edit self) -> Aftermath? fails io.Error | Refusal {
    steps = try @next_steps
    if steps >= 1000 { panic("the job never finished") }
    aftermath = @accidents[steps % @accidents.size].strike(@job, steps)
    @next_steps = if aftermath.was_reached { some(steps + @stride) } else { none }
    aftermath
  }
}

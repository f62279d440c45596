// What the organizers say about the booth. A form shows the message that follows each `where`.
import fields
import json { Json }
import ./headcounts { Headcount }

pub type JobName = Text
  where not it.is_blank() and it.char_count() <= 24, "Name the job, in up to 24 characters."

pub type Note = Text where it.char_count() <= 200, "Keep this to 200 characters."

// The job can't run with fewer people than its `minimum`.
pub data JobDetails { name: JobName, duties: Note, minimum: Headcount = 0 }

// Which of the look's six colors a job is drawn in.
pub type Hue = Int where 1 <= it <= 6

pub data Job { key id: Text, name: JobName, duties: Note, hue: Hue, minimum: Headcount = 0 }

pub Job is fields.Fields

pub fn Job.details(self) -> JobDetails {
  JobDetails { name: @name, duties: @duties, minimum: @minimum }
}

pub type BoothName = Text
  where not it.is_blank() and it.char_count() <= 80, "Name the booth, in up to 80 characters."

pub data Booth { name: BoothName, directions: Note, time_zone: Text }

// This is saved just as it's sent, since every member may see all of it.
pub Booth is Json

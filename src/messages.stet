// What the worker reads and writes: one JSON object on each line.
import json { Json }
import ./outlook { Obstacle }

pub type Request =
  | apply(Form)
  | withdraw(Applicant)
  | withdraw_name(OneName)
  | status(Applicant)
  | register(OneName)
  | release(Applicant)
  | add_name(OneName)

pub data Form { id: Text, names: List<Text> }
pub data Applicant { id: Text }
pub data OneName { id: Text, name: Text }

pub Request is Json { tag = :member("type") }

// A notice is the whole of an application's standing, and says nothing of who else has applied.
pub type Notice =
  | waiting(Waiting)
  | awarded(Awarded)
  | unsuccessful(Unsuccessful)
  | withdrawn(Applicant)
  | registered(OneName)
  | released(OneName)
  | rejected(Rejected)

pub data Waiting { id: Text, name: Text, obstacles: List<Obstacle>, passed_over: List<PassedOver> }
pub data Awarded { id: Text, name: Text, passed_over: List<PassedOver> }
pub data Unsuccessful { id: Text, passed_over: List<PassedOver> }
pub data Rejected { line: Int, id: Text?, reason: Text }

pub data PassedOver { name: Text, why: Loss, reason: Text? = none }
pub type Loss = refused | withdrawn | taken

pub Notice is Json { tag = :member("type") }

pub fn Request.id(self) -> Str {
  match self {
    :apply(form) => form.id
    :withdraw(applicant) | :status(applicant) | :release(applicant) => applicant.id
    :withdraw_name(one) | :register(one) | :add_name(one) => one.id
  }
}

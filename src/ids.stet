// Each kind of id has its own type, so that one can't be passed in place of another.
import json { Json }
import sql { Row }

// A student's or a tutor's.
pub type PersonId = distinct Int
pub PersonId is Json
pub PersonId is Row

pub type ProjectId = distinct Int
pub ProjectId is Json
pub ProjectId is Row

pub type TeamId = distinct Int
pub TeamId is Json
pub TeamId is Row

pub type WorkId = distinct Int
pub WorkId is Json
pub WorkId is Row

pub type CritiqueId = distinct Int
pub CritiqueId is Json
pub CritiqueId is Row

pub type FeedbackId = distinct Int
pub FeedbackId is Json
pub FeedbackId is Row

// Helpers for tests: each gives one request as a line of input, with its line break.
import json
import ./messages { Applicant, Form, OneName, Request }

pub fn apply(id: Str, names: [Text]) -> Text { line(:apply(Form { id, names })) }

pub fn add_name(id: Str, name: Str) -> Text { line(:add_name(OneName { id, name })) }

pub fn withdraw_name(id: Str, name: Str) -> Text { line(:withdraw_name(OneName { id, name })) }

pub fn status(id: Str) -> Text { line(:status(Applicant { id })) }

pub fn register(id: Str, name: Str) -> Text { line(:register(OneName { id, name })) }

pub fn release(id: Str) -> Text { line(:release(Applicant { id })) }

fn line(request: Request) -> Text { json.encode(request) + "\n" }

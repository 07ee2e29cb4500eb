// The caller's side of a scene: its requests, how it sends them, and its replies in a few words.
import json
import time
import server/scenarios { wait, write_bytes }
import /src/main { token }
import ./samples { eastbound, under_way }

// A scene begins just after 09:00 on this day.
pub fn today_at(time: Str) -> Text { "2027-03-01T{time}:00Z" }

pub fn wait_until(time_of_day: Str, seconds: Duration = 0s) {
  wait((time.parse(today_at(time_of_day)) else panic("not a time")) + seconds - Clock.now())
}

pub data Stop is json.Json { time: Text, lat: F64 = 0.0, lon: F64 }

pub fn stop(time: Str, lon: F64, lat: F64 = 0.0) -> Stop { Stop { time: today_at(time), lat, lon } }

// An `open` to which more fields can be added.
pub fn open_object(flight: Str, demand: Int, route: [Stop]) -> json.Writer {
  json.object()
    .put("type", "open")
    .put("token", token)
    .put("flight", flight)
    .put("demand", demand)
    .put("route", route)
}

pub fn open(flight: Str, demand: Int = 4, route: [Stop] = eastbound()) -> Text {
  open_object(flight, demand, route).finish()
}

pub fn open_sharing(flight: Str, demand: Int, least: Int, route: [Stop] = under_way()) -> Text {
  open_object(flight, demand, route).put("least", least).finish()
}

// `least` is any JSON at all.
pub fn open_with_raw_least(flight: Str, demand: Int, least: Str) -> Text {
  open_object(flight, demand, under_way()).put("least", json.decode<json.RawJson>(least)).finish()
}

pub fn delay(minutes: Int) -> Text {
  json.object().put("type", "delay").put("minutes", minutes).finish()
}

pub fn divert(route: [Stop]) -> Text {
  json.object().put("type", "divert").put("route", route).finish()
}

pub fn position(time: Str, lon: F64, lat: F64 = 0.0) -> Text {
  json.object()
    .put("type", "position")
    .put("time", today_at(time))
    .put("lat", lat)
    .put("lon", lon)
    .finish()
}

pub fn ask_for(demand: Int, least: Int) -> Text {
  json.object().put("type", "demand").put("demand", demand).put("least", least).finish()
}

pub const end = `{"type":"end"}`

// Sends a line on the named connection, which stays open, and returns the replies.
pub fn send(connection: Str, line: Str) -> List<Text> {
  summarize(write_bytes(connection, "{line}\n", 1s).bytes())
}

// Like `send`, for a line that has to end the call.
pub fn send_last(connection: Str, line: Str) -> List<Text> {
  reply = write_bytes(connection, "{line}\n", 1s)
  expect reply.is_closed()
  summarize(reply.bytes())
}

// Returns what a call has been sent, or is sent within `timeout`.
pub fn receive(connection: Str, timeout: Duration = 100ms) -> List<Text> {
  summarize(write_bytes(connection, "", timeout).bytes())
}

// Waits until a position is `age` old, and then sends it.
pub fn report(connection: Str, time: Str, lon: F64, age: Duration = 0s) -> List<Text> {
  wait_until(time, age)
  send(connection, position(time, lon))
}

// Puts the replies in a few words, with an item for each step and warning of a plan.
pub fn summarize(bytes: [u8]) -> List<Text> {
  var items = List<Text>()
  for line in bytes.utf8_lossy().lines() {
    reply = json.parse(line)
    match reply.at("type").text() {
      "plan" | "update" => {
        if reply.at("type").text() == "update" { items.push("update") }
        for step in reply.at("steps").items() { items.push(summarize_step(step)) }
        for warning in reply.at("warnings").items() { items.push(summarize_warning(warning)) }
      }
      "error" => items.push("error {reply.at("code").text()}")
      other => items.push(other)
    }
  }

  items
}

fn summarize_step(step: json.Node) -> Text {
  target = if step.at("handover_to").opt_text() is some(name) { ">{name}" } else { "" }
  units = if step.at("units").opt_int() is some(count) { " {count}" } else { "" }
  "{span(step)} {step.at("beam").text()}{target}{units}"
}

fn summarize_warning(warning: json.Node) -> Text {
  "lost {span(warning)} {warning.at("causes").decode<List<Text>>().join(" ")}"
}

fn span(node: json.Node) -> Text {
  "{node.at("from").text()[11..16]}-{node.at("until").text()[11..16]}"
}

pub fn update(steps: [Text]) -> List<Text> { ["update"] + steps }

// Says when and on which beam a plan ends. It must have no warnings.
pub fn end_of(plan: [Text]) -> Text {
  expect not plan.any(item => item.starts_with("lost"))
  plan.last()?.cut('-').1 else panic("there are no steps")
}

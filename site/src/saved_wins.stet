// The record of wins, which every tab shares.
import json
import storage
import ./requests { Request }
import ./wins { Record, Win }

const storage_key = "record"

// This page's wins. If storage refuses a write, the slot keeps it, and no longer follows storage.
live slot = storage.slot(storage_key, Record {})

fn read_storage() -> Record {
  text = Storage.get(:local, storage_key) else return Record {}
  json.try_decode<Record>(text) else Record {}
}

pub fn add(win: Win) { @slot.change(it => it.add(win)) }

// Saves any wins that storage refused, along with those that other tabs have saved meanwhile.
pub fn retry() {
  if not @slot.has_failed { return }
  var merged = read_storage()
  merged.merge(@slot.value)
  @slot.set(merged)
}

pub fn stars(request: Request) -> Int { @slot.value.stars(request) }

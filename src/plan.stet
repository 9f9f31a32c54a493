// Everything that a plan's file holds.
import ./room { Room }

pub data Plan { title: Text, notes: List<Text>, room: Room }

// Everything that a plan's file holds.
import ./hall { Hall }

pub data Plan { title: Text, notes: List<Text>, hall: Hall }

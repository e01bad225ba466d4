"""A phone's copy of the queue. It's written from the protocol in README.md."""


class QueueCopy:
    """The order is a linked list that starts and ends at the id 0, so that a move is quick."""

    def follow(self, line):
        """Applies one line of an update."""
        word, *fields = line.split(" ", 6)
        if word == "clear":
            self.songs, self.next, self.previous = {}, {"0": "0"}, {"0": "0"}
        elif word == "add":
            song, after, guest, seconds, votes, label = fields
            self.songs[song] = {"guest": guest, "seconds": seconds, "votes": votes, "label": label}
            self.link(song, after)
        elif word == "move":
            song, after = fields
            self.unlink(song)
            self.link(song, after)
        elif word == "drop":
            [song] = fields
            self.unlink(song)
            del self.songs[song]
        elif word == "votes":
            song, votes = fields
            self.songs[song]["votes"] = votes
        elif word == "length":
            song, seconds = fields
            self.songs[song]["seconds"] = seconds
        else:
            assert word == "end", line
            self.started_at = int(fields[1])

    def link(self, song, after):
        following = self.next[after]
        self.next[after], self.previous[song] = song, after
        self.next[song], self.previous[following] = following, song

    def unlink(self, song):
        after, following = self.previous.pop(song), self.next.pop(song)
        self.next[after], self.previous[following] = following, after

    def screen(self):
        """Returns the songs' lines, as `list` would give them."""
        lines, song, start = [], self.next["0"], self.started_at
        while song != "0":
            lines.append(" ".join(["song", song, str(start), *self.songs[song].values()]))
            start += int(self.songs[song]["seconds"]) * 1000
            song = self.next[song]
        return lines

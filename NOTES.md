# Notes

## Open questions
- **Should a fragment that lost some of its `>` marks be joined?** Some mail programs wrap a quoted
  line and don't quote the overflow. That looks just like a short inline reply, and the spec says
  that different messages are never joined. So it's left where it is, with a note.

## Rules that must always hold
1. Nothing that anyone wrote is lost, added or reordered. Only whitespace, line breaks and
   quotation prefixes change.
2. One person's words never end up on another's line: fragments from different messages are never
   joined.
3. Ordinary prose comes out exactly as it went in.
4. A table that's already intact comes out exactly as it went in.
5. A wrapped row comes back on one line, with its cells under the columns of the intact rows.
6. When a row could as well be read another way, I'm told which row it is.

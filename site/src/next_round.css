.next-round { --seat-width: 8rem }

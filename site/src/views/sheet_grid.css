.place { display: block; overflow: hidden; text-overflow: ellipsis; font-weight: 600; line-height: 1.25; }
.members { display: block; font-size: 0.72rem; }

// How each topic is shown.
import icons { Icon }
import ../../share/question { Topic }

pub view TopicHeading(topic: Topic) {
  <h2 class="row"><TopicIcon topic={topic}/> {topic.title}</h2>
}

pub view TopicIcon(topic: Topic) {
  <span class="topic-icon {topic.name}">
    match topic {
      :sleep => <Icon name={icons.moon}/>
      :guests => <Icon name={icons.door_open}/>
      :cleaning => <Icon name={icons.sparkles}/>
      :noise => <Icon name={icons.volume_2}/>
    }
  </span>
}
